import ./card { Card, Effects }
import ./events { Spot }
import ./fragments { Target, Trigger }
import ./tables { Frame }

pub fn sample(frame: Frame, trigger: Trigger, target: Target, take effects: Effects) -> Card {
  Card { name: "Sample", frame, trigger, target, effects }
}

pub fn host(slot: Size) -> Spot { Spot { side: :host, slot } }
pub fn guest(slot: Size) -> Spot { Spot { side: :guest, slot } }

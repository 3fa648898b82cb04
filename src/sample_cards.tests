import ./card { Card, Effects }
import ./fragments { Target, Trigger }
import ./tables { Frame }

pub fn card(frame: Frame, trigger: Trigger, target: Target, take effects: Effects) -> Card {
  Card { name: "Sample", frame, trigger, target, effects }
}

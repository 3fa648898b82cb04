// What a client is told when the rules of a workshop refuse a request.
import error
import ./workshop { max_cards, Refusal }

pub fn as_error(refusal: Refusal) -> error.Error {
  match refusal {
    :over_allowance(cost, allowance) => error.new(
      422,
      "the card's parts cost {cost}, and its frame allows {allowance}",
      code: "over_allowance",
    )
    :not_enough(fragment) => error.conflict(
      "you have too few spare {fragment.name()} fragments",
      code: "not_enough_fragments",
    )
    :too_many_cards => error.conflict("you already have {max_cards} cards", code: "too_many_cards")
    :no_such_card => error.not_found("you have no such card")
    :repeated_card => error.new(422, "a card can be in the deck only once", code: "repeated_card")
  }
}

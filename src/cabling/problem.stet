// Why the library refuses an entry.
import time { Date }
import ./money { Yen }
import ./names { Name }

pub type Problem =
  | unknown_part(Name)
  | repeated_part(Name)
  | missing_upstream(Name)
  | already_connected(Name)
  | not_connected(Name)
  | already_there(household: Name, part: Name)
  | names_look_alike(known: Name, new: Name)
  | life_too_long(Name)
  | nobody_to_pay(Name)
  | payments_dont_add_up(Name)
  | price_below_one_yen(part: Name)
  | nobody_to_refund(part: Name)
  | price_too_high(part: Name, most: Yen)
  | out_of_order(latest: Date)
  | too_much_money
  | nobody_listed
  | unknown_household(Name)
  | below_one_yen(household: Name?)
  | more_than_balance(household: Name)
  | more_than_suppliers_are_owed(owed: Yen)
  | not_enough_cash(in_hand: Yen)

Problem is Shown {
  fn text(self) -> Text {
    match self {
      :unknown_part(part) => "no part named {part} has been listed so far"
      :repeated_part(part) => "there's already a part named {part}"
      :missing_upstream(part) => "{part} needs an upstream part, since only the first has none"
      :already_connected(household) => "{household} is already connected"
      :not_connected(household) => "{household} isn't connected"
      :already_there(household, part) => "{household} is already plugged into {part}"
      :names_look_alike(known, new) =>
        "the names \"{known}\" and \"{new}\" differ only in width, case, dashes, spaces or "
          + "invisible characters"
      :life_too_long(part) => "the life of {part} would end after the year 9999"
      :nobody_to_pay(part) => "nobody uses {part}, so paid_by has to say who paid for it"
      :payments_dont_add_up(part) => "the payments for {part} don't add up to its cost"
      :price_below_one_yen(part) => "the old {part} has to be sold for at least ¥1"
      :nobody_to_refund(part) => "nobody uses {part}, so there's nobody to refund for its sale"
      :price_too_high(part, most) =>
        "the users of {part} could get back more than they put in, if it's sold for over "
          + "¥{most.with_commas()}"
      :out_of_order(latest) => "it's dated before an earlier entry, of {latest}"
      :too_much_money => "the amounts add up to more yen than can be counted"
      :nobody_listed => "it lists no household"
      :unknown_household(household) => "no household named {household} is in the books"
      :below_one_yen(some(household)) => "the amount for {household} has to be at least ¥1"
      :below_one_yen(none) => "the amount has to be at least ¥1"
      :more_than_balance(household) => "{household} would get more than it's owed"
      :more_than_suppliers_are_owed(owed) => "suppliers are owed only ¥{owed.with_commas()}"
      :not_enough_cash(in_hand) => "the cash in hand is only ¥{in_hand.with_commas()}"
    }
  }
}

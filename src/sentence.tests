fn symbols_in(text: Str) -> List<Symbol> {
  text.replace("(", "( ").replace(")", " )").words().map(word => {
    if word == "(" { return :open(0) }
    if word == ")" { return :close(0) }
    if Operation.all.first_where(each => each.symbol == word) is some(sign) { return :sign(sign) }
    :number(Value(word.to_int() else panic("it's not a symbol")))
  })
}

fn working(text: Str) -> Text? {
  (try steps_of(symbols_in(text))).map(step => "{step}").join(", ")
}

test working {
  "20 - 3 - 2"              => "20 - 3 = 17, 17 - 2 = 15"
  "20 - 3 + 2"              => "20 - 3 = 17, 17 + 2 = 19"
  "24 ÷ 4 × 2"              => "24 ÷ 4 = 6, 6 × 2 = 12"
  "20 - 3 × 2"              => "3 × 2 = 6, 20 - 6 = 14"
  "20 ÷ 2 + 3 × 4"          => "20 ÷ 2 = 10, 3 × 4 = 12, 10 + 12 = 22"
  "(60 - (7 + 3)) × 2"      => "7 + 3 = 10, 60 - 10 = 50, 50 × 2 = 100"
  "(3 + 2) × (7 - 4)"       => "3 + 2 = 5, 7 - 4 = 3, 5 × 3 = 15"
  "2 - 3 + 4"               => none
  "3 ÷ 2 × 4"               => none
  "3 ÷ (2 - 2)"             => none
  "4294967295 + 1 - 2"      => none
  "4294967295 × 4294967295" => none
}

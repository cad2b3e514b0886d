test plain_form {
  "RESTLESS PILGRIMS"                 => "restless pilgrims"
  " Grey   HERON "                    => "grey heron"
  "GreyHeron"                         => "greyheron"
  "\u{3000}grey\u{a0}\theron\u{2009}" => "grey heron"
  "   "                               => ""
  "ÉLAN"                              => "élan"
  "e\u{301}lan"                       => "\u{e9}lan"
  "E\u{301}LAN"                       => "\u{e9}lan"
  "и\u{306}од"                        => "\u{439}од"
  "J\u{30c}"                          => "\u{1f0}"
  "a\u{302}\u{323} A\u{323}\u{302}"   => "\u{1ead} \u{1ead}"
  "\u{1112}\u{1161}\u{11ab}"          => "\u{d55c}"
  "\u{fb01} x\u{b2}"                  => "\u{fb01} x\u{b2}"
  "БАШНЯ"                             => "башня"
  "ΠΥΡΓΟΣ ΣΟΦΟΣ"                      => "πυργος σοφος"
  "Straße"                            => "straße"
  "STRASSE"                           => "strasse"
  "No. 7, O'Neill-塔!"                => "no. 7, o'neill-塔!"
}

test "a plain form is its own, and capitals, extra spaces and separate accents don't change it" (
  first: Text,
  second: Text,
) {
  plain = plain_form("{first} {second}")
  expect plain_form(plain) == plain and unicode.nfc(plain) == plain
  expect plain_form(unicode.nfd("{first} {second}")) == plain
  expect plain_form("  {first.upper_ascii()}   {second} ") == plain
}

test "every name that's offered comes back from its caption, as that's printed" {
  for number in 0..seed_count {
    seed = nth_seed(number)
    expect unicode.upper(title(seed)).strip_prefix("THE TOWER OF ").map(plain_form) == seed
  }
}

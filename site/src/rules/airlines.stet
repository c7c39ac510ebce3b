// The airlines are made up. Each takes a percentage off a round trip that's flown wholly with it.
pub type Percent = Int where 0 <= it <= 100

pub table Airline | title: Str | discount: Percent {
  heron           | "Heron"    | 15
  ibis            | "Ibis"     | 10
  kestrel         | "Kestrel"  | 12
  lark            | "Lark"     | 8
  petrel          | "Petrel"   | 14
  tern            | "Tern"     | 20
}

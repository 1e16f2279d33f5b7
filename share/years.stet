// Years of publication, and how a run of them is written.

// The first scholarly journals came out in 1665.
pub type Year = Int where 1665 <= it <= 2999, "Enter a year from 1665 on, in four digits."

// A run with no last year goes on to the present.
pub fn describe(first: Int, last: Int?) -> Text {
  match last {
    none => "{first}–present"
    some(year) if year == first => "{first}"
    some(year) => "{first}–{year}"
  }
}

expect describe(1997, none) == "1997–present"
expect describe(1997, 1997) == "1997"
expect describe(1997, 2004) == "1997–2004"

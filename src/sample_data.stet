// A made-up library. Its contracts overlap, so some cancellations are cheap alone and dear
// together.
import ../share/years { Year }
import ./catalog { Contract, Extent, Masthead, PaidYears }

pub const target = 250_000

pub type Deal =
  | meridian
  | halden
  | heritage
  | gateway
  | chemical
  | clinical
  | circuits
  | policy
  | northgate

pub fn Deal.contract(self, this_year: Int) -> Contract {
  paid_until = this_year - 1
  match self {
    :meridian => contract("Meridian Complete", "Meridian Science", 312_000, paid(2012, paid_until))
    :halden => contract("Halden Social Sciences", "Halden & Rowe", 96_500, paid(2016, paid_until))
    :heritage => contract("Heritage Archive", "Scholars' Trust", 28_400, none)
    :gateway => contract("Academic Gateway", "Gateway Information", 64_000, none)
    :chemical =>
      contract("Chemical Society Package", "Chemical Society", 71_800, paid(2005, paid_until))
    :clinical => contract("Clinical Core", "Asclepius Press", 118_000, none)
    :circuits =>
      contract("Engineering Library", "Institute of Engineers", 83_200, paid(2019, paid_until))
    :policy => contract("Land and Policy Review", "Commons Press", 1_450, paid(2001, paid_until))
    :northgate => Contract {
      ..contract("Northgate Humanities", "Northgate Press", 39_000, paid(2002, 2018)),
      has_ended: true,
      note: "Canceled in the last round of cuts.",
    }
  }
}

fn contract(name: Str, vendor: Str, cost: Int, permanent: PaidYears?) -> Contract {
  Contract { name, vendor, cost, permanent }
}

fn paid(first: Year, last: Int) -> PaidYears { PaidYears { first, last } }

// The years that a deal covers of each of its titles. The gateway only rents out older issues.
pub fn Deal.extent(self) -> Extent {
  match self {
    :heritage => Extent { first_year: 1950, last_year: 2005 }
    :gateway => Extent { first_year: 2000, has_rights: false, embargo: 3 }
    :chemical | :circuits | :policy => Extent { first_year: 1970 }
    else => Extent { first_year: 1997 }
  }
}

// `peak` is the reads of the best-read year, and `half_life` is the age at which those have halved.
pub data Entry { masthead: Masthead, peak: Int, half_life: Int, deals: List<Deal> }

fn entry(title: Str, subject: Str, first_year: Year, peak: Int, deals: List<Deal>) -> Entry {
  half_life = match subject {
    "History" | "Literature" | "Philosophy" | "Mathematics" => 18
    "Economics" | "Sociology" | "Education" => 9
    else => 5
  }

  Entry { masthead: Masthead { title, subject, first_year }, peak, half_life, deals }
}

pub fn entries() -> List<Entry> {
  [
    entry("Cell Signaling Reports", "Biology", 1998, 910, [:meridian]),
    entry("Ecology of Inland Waters", "Biology", 1974, 260, [:meridian, :heritage, :gateway]),
    entry("Journal of Plant Genomics", "Biology", 2004, 430, [:meridian, :gateway]),
    entry("Marine Microbiology", "Biology", 1989, 185, [:meridian]),
    entry("Catalysis Letters and Reviews", "Chemistry", 1982, 640, [:chemical]),
    entry("Organic Synthesis Quarterly", "Chemistry", 1966, 820, [:chemical, :heritage]),
    entry("Polymer Frontiers", "Chemistry", 2001, 210, [:chemical, :meridian]),
    entry("Annals of Labor Economics", "Economics", 1971, 175, [:halden, :heritage, :gateway]),
    entry("Land and Policy Review", "Economics", 1985, 48, [:policy, :gateway]),
    entry("Review of Monetary Studies", "Economics", 1963, 230, [:halden, :heritage]),
    entry("Early Literacy Research", "Education", 1992, 305, [:halden, :gateway]),
    entry("Teaching in Higher Learning", "Education", 2003, 120, [:gateway]),
    entry("Bridges and Structures", "Engineering", 1978, 150, [:circuits, :gateway]),
    entry("Transactions on Power Systems Design", "Engineering", 1986, 470, [:circuits]),
    entry("Wireless Networks Letters", "Engineering", 2006, 560, [:circuits, :meridian]),
    entry("Atlantic World History", "History", 1961, 64, [:heritage, :northgate, :gateway]),
    entry("Medieval Trade and Towns", "History", 1968, 22, [:heritage, :northgate]),
    entry("Modern Poetics", "Literature", 1975, 41, [:heritage, :northgate, :halden]),
    entry("Studies in the Novel Form", "Literature", 1969, 58, [:heritage, :gateway]),
    entry("Algebra and Number", "Mathematics", 1964, 37, [:meridian, :heritage]),
    entry("Applied Probability Notes", "Mathematics", 1990, 72, [:meridian, :gateway]),
    entry("Clinical Cardiology Practice", "Medicine", 1983, 1_240, [:clinical]),
    entry("Community Nursing", "Medicine", 1995, 780, [:clinical, :gateway]),
    entry("Pediatric Infection", "Medicine", 2000, 520, [:clinical, :meridian]),
    entry("Mind and Ethics", "Philosophy", 1960, 49, [:heritage, :northgate, :gateway]),
    entry("Condensed Matter Bulletin", "Physics", 1972, 390, [:meridian, :heritage]),
    entry("Optics and Photonics Today", "Physics", 1999, 280, [:meridian, :circuits]),
    entry("Migration and Society", "Sociology", 1988, 165, [:halden, :gateway]),
    entry("Urban Life Quarterly", "Sociology", 1977, 140, [:halden, :heritage]),
  ]
}

// This year's articles have had only part of a year to be read.
pub fn Entry.reads_at(self, age: Int) -> Int {
  if age == 0 { return @peak / 2 }
  @peak * @half_life * @half_life / (@half_life * @half_life + (age - 1) * (age - 1))
}

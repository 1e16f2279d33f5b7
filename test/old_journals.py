"""A research university's journals. The years are as in 2027, and move on with the clock."""
from built_server import THIS_YEAR, sheet


def year(as_in_2027):
    return as_in_2027 + THIS_YEAR - 2027


def read_once_a_year(count, since):
    """A spreadsheet of Journal 1, Journal 2 and so on, each with 1 read in every year."""
    years = range(since, THIS_YEAR + 1)
    counts = ",".join("1" for _ in years)
    rows = [[f"Journal {number}", since, counts] for number in range(1, count + 1)]
    return sheet([["Title", "First year", *years], *rows])

#!/usr/bin/env python3
"""Every screen and download works on a full library. slow/ has the shapes that take longer."""
from built_server import THIS_YEAR
from full_libraries import Shape, check

check(Shape("the most journals", journals=249_900, first_year=THIS_YEAR - 2, reads=3))
check(Shape("one journal in every row", journals=1, reads=5))

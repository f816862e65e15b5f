// Says whether several sampling chains agree, and how many independent draws they are worth.

pub module

part chains

import ./counts
import ./halves { first_half, second_half }
import ./moments { Moments }

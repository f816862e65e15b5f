// Says whether several sampling chains agree, and how many independent draws they are worth.

pub module

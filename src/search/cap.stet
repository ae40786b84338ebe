// The most of a lottery's numbers that anyone may have. A lottery that was given no cap has a cap
// of all its numbers, here as in the evidence and in what's published.
pub data Cap { most: Size, numbers: Size }

pub fn Cap.of_all(numbers: Size) -> Cap { Cap { most: numbers, numbers } }

// Whether it's below all the numbers, so that some lottery could exceed it.
pub fn Cap.binds(self) -> Bool { @most < @numbers }

// As a share of a seat.
pub fn Cap.share(self) -> F64 { F64(@most) / F64(@numbers) }

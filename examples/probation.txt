# One defect in the spot checks only starts a probation. A second during it ends the spot checks.
overlook 2%
limit    2500ppm
rates    500ppm 1000ppm 2000ppm 3000ppm 5000ppm 7500ppm 1% 2%

level screening  check all   passes 600  relax spot
level probation  check 1/10  passes 600  tighten screening
level spot       check 1/10              tighten probation

vary passes 100..2000 by 5  at screening probation
vary check  1/2..1/25       at probation spot

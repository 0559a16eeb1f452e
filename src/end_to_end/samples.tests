// Studies that several tests run.

// Small enough to work out by hand. At a rate of 50%, a check finds a defect 40% of the time, so
// 60% of the checks are spot checks, and 100 checks cover 40 + 60 * 2 pieces.
pub const small = """
  overlook 20%
  limit 1/3
  rates 0% 50%
  level full check all passes 1
  level spot check 1/2
  """

pub const small_report = """
  Outgoing limit: 1/3 of shipped pieces defective
  Overlooked: 20% of the defects that are checked

  The plan as described
  =====================

  Level  Checks  Relaxes                        If a defect is found
  full   all     to spot after 1 pass in a row  starts again
  spot   1/2     never                          goes to full

  Defect rate   Checked   Removed    Shipped   Escaped  Outgoing  Limit
           0%  50.0000%   0.0000%  100.0000%   0.0000%   0.0000%  met
          50%  62.5000%  25.0000%   75.0000%  25.0000%  33.3334%  met

  Defect rate  Made in full  Made in spot
           0%       0.0000%     100.0000%
          50%      25.0000%      75.0000%

  Mean workload: 56.2500% of pieces checked
  ACCEPTED: it meets the limit at every listed defect rate.

  """

// The study in examples/connectors.txt, without its `pieces` and `vary` lines.
pub const connectors = """
  overlook 5%
  limit 1%
  rates 0.2% 0.5% 1% 2% 4%
  weights 60 25 10 4 1
  cover 0%..5%
  level screening check all passes 100
  level spot check 1/10
  """

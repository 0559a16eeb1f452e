// The tables in the reports that the tests expect. A test compares the whole output, but writes out
// only the lines that it's about. A "winner" is the plan that a search of that study finds.

pub const connectors = """
  Outgoing limit: 1% of shipped pieces defective
  Overlooked: 5% of the defects that are checked

  The plan as described
  =====================

  Level      Checks  Relaxes                            If a defect is found
  screening  all     to spot after 100 passes in a row  starts again
  spot       1/10    never                              goes to screening

  Defect rate   Checked  Removed   Shipped  Escaped  Outgoing  Limit
         0.2%  11.8465%  0.0225%  99.9775%  0.1775%   0.1776%  met
         0.5%  15.1730%  0.0721%  99.9279%  0.4280%   0.4283%  met
           1%  22.3969%  0.2128%  99.7872%  0.7873%   0.7890%  met
           2%  43.0713%  0.8184%  99.1816%  1.1817%   1.1914%  OVER
           4%  84.2488%  3.2015%  96.7985%  0.7986%   0.8250%  met

  Defect rate  Made in screening  Made in spot
         0.2%            2.0517%      97.9483%
         0.5%            5.7478%      94.2522%
           1%           13.7744%      86.2256%
           2%           36.7459%      63.2541%
           4%           82.4987%      17.5013%
  """

pub const connectors_winner = """
  The lightest acceptable plan in the range
  =========================================

  Level      Checks  Relaxes                            If a defect is found
  screening  all     to spot after 166 passes in a row  starts again
  spot       1/20    never                              goes to screening

  Defect rate   Checked  Removed   Shipped  Escaped  Outgoing  Limit
         0.2%   6.7312%  0.0128%  99.9872%  0.1873%   0.1873%  met
         0.5%  10.3952%  0.0494%  99.9506%  0.4507%   0.4509%  met
           1%  20.4256%  0.1940%  99.8060%  0.8060%   0.8076%  met
           2%  55.9691%  1.0634%  98.9366%  0.9366%   0.9467%  met
           4%  97.0302%  3.6871%  96.3129%  0.3129%   0.3249%  met

  Defect rate  Made in screening  Made in spot
         0.2%            1.8223%      98.1777%
         0.5%            5.6792%      94.3208%
           1%           16.2375%      83.7625%
           2%           53.6517%      46.3483%
           4%           96.8739%       3.1261%
  """

pub const two_peaks = """
  Outgoing limit: 0.44% of shipped pieces defective
  Overlooked: 2% of the defects that are checked

  The plan as described
  =====================

  Level  Checks  Relaxes                            If a defect is found
  full   all     to half after 60 passes in a row   starts again
  half   1/2     to spot after 600 passes in a row  goes to full
  spot   1/100   never                              goes to full

  Defect rate     Checked    Removed     Shipped    Escaped   Outgoing  Limit
         0.1%   1.877897%  0.001840%  99.998160%  0.098160%  0.098162%  met
         0.3%   6.299116%  0.018519%  99.981481%  0.281481%  0.281533%  met
           1%  58.782726%  0.576071%  99.423929%  0.423930%  0.426386%  met
           5%  95.322370%  4.670796%  95.329204%  0.329204%  0.345334%  met

  Defect rate  Made in full  Made in half  Made in spot
         0.1%     0.107288%     1.574862%    98.317851%
         0.3%     1.020048%     8.753608%    90.226344%
           1%    26.227176%    64.934331%     8.838493%
           5%    90.644740%     9.355260%     0.000000%
  """

pub const two_peaks_winner = """
  The lightest acceptable plan in the range
  =========================================

  Level  Checks  Relaxes                            If a defect is found
  full   all     to half after 70 passes in a row   starts again
  half   1/2     to spot after 600 passes in a row  goes to full
  spot   1/100   never                              goes to full

  Defect rate     Checked    Removed     Shipped    Escaped   Outgoing  Limit
         0.1%   1.896049%  0.001858%  99.998142%  0.098142%  0.098144%  met
         0.3%   6.475152%  0.019037%  99.980963%  0.280964%  0.281017%  met
           1%  61.146488%  0.599236%  99.400764%  0.400765%  0.403181%  met
           5%  97.116440%  4.758706%  95.241294%  0.241295%  0.253351%  met

  Defect rate  Made in full  Made in half  Made in spot
         0.1%     0.125767%     1.574570%    98.299662%
         0.3%     1.206003%     8.737162%    90.056835%
           1%    30.457960%    61.210424%     8.331616%
           5%    94.232881%     5.767119%     0.000000%
  """

pub const peak_between_ppm = """
  Outgoing limit: 60660190551/353553500000 of shipped pieces defective
  Overlooked: 0% of the defects that are checked

  The plan as described
  =====================

  Level  Checks  Relaxes                          If a defect is found
  full   all     to spot after 2 passes in a row  starts again
  spot   1/2     never                            goes to full

  Defect rate   Checked   Removed   Shipped  Escaped  Outgoing  Limit
          10%  55.2486%   5.5249%  94.4751%  4.4752%   4.7369%  met
    58.57864%  85.3553%  50.0000%  50.0000%  8.5787%  17.1573%  OVER

  Defect rate  Made in full  Made in spot
          10%      10.4972%      89.5028%
    58.57864%      70.7107%      29.2893%
  """

pub const narrow_span = """
  Outgoing limit: 1% of shipped pieces defective
  Overlooked: 5% of the defects that are checked

  The plan as described
  =====================

  Level   Checks  Relaxes                             If a defect is found
  full    all     to light after 100 passes in a row  starts again
  light   1/20    to steady after 30 passes in a row  goes to full
  steady  1/5     never                               goes to light

  Defect rate  Checked  Removed  Shipped  Escaped  Outgoing  Limit
          30%  100.00%   28.50%   71.50%    1.51%     2.10%  OVER
           2%   25.11%    0.48%   99.52%    1.53%     1.54%  OVER
         0.5%   15.28%    0.07%   99.93%    0.43%     0.43%  met
         1.3%   16.93%    0.21%   99.79%    1.10%     1.10%  OVER

  Defect rate  Made in full  Made in light  Made in steady
          30%       100.00%          0.00%           0.00%
           2%        18.02%         62.04%          19.94%
         0.5%         1.15%         37.61%          61.24%
         1.3%         7.35%         59.65%          33.00%
  """

pub const checking_all = """
  Outgoing limit: 0% of shipped pieces defective
  Overlooked: 0% of the defects that are checked

  The plan as described
  =====================

  Level  Checks  Relaxes  If a defect is found
  full   all     never    starts again

  Defect rate    Checked    Removed   Shipped  Escaped  Outgoing  Limit
           1%  100.0000%    1.0000%  99.0000%  0.0000%   0.0000%  met
         100%  100.0000%  100.0000%   0.0000%  0.0000%       n/a  met

  Defect rate  Made in full
           1%     100.0000%
         100%     100.0000%
  """

pub const too_wide = """
  The plan as described
  =====================

  Level  Checks  Relaxes                            If a defect is found
  full   all     to spot after 100 passes in a row  starts again
  spot   1/10    never                              goes to full

  Defect rate   Checked  Removed   Shipped  Escaped  Outgoing  Limit
         0.5%  15.1730%  0.0721%  99.9279%  0.4280%   0.4283%  met
           1%  22.3969%  0.2128%  99.7872%  0.7873%   0.7890%  met

  Defect rate  Made in full  Made in spot
         0.5%       5.7478%      94.2522%
           1%      13.7744%      86.2256%
  """

pub const in_whole_ppm = """
  Outgoing limit: 0.00034% of shipped pieces defective
  Overlooked: 2% of the defects that are checked

  The plan as described
  =====================

  Level  Checks  Relaxes                                If a defect is found
  full   all     to spot after 334,757 passes in a row  starts again
  spot   1/10    never                                  goes to full

  Defect rate   Checked  Removed    Shipped  Escaped  Outgoing  Limit
      0.0001%  13.3639%  0.0000%  100.0000%  0.0001%   0.0001%  met

  Defect rate  Made in full  Made in spot
      0.0001%       3.7376%      96.2624%
  """

pub const rare_defects = """
  Outgoing limit: 1% of shipped pieces defective
  Overlooked: 5% of the defects that are checked

  The plan as described
  =====================

  Level      Checks  Relaxes                            If a defect is found
  screening  all     to spot after 100 passes in a row  starts again
  spot       1/10    never                              goes to screening

  Defect rate   Checked  Removed    Shipped  Escaped  Outgoing  Limit
           0%  10.0000%  0.0000%  100.0000%  0.0000%   0.0000%  met
        0.01%  10.0858%  0.0010%   99.9990%  0.0091%   0.0091%  met

  Defect rate  Made in screening  Made in spot
           0%            0.0000%     100.0000%
        0.01%            0.0954%      99.9046%
  """

pub const one_place = """
  Outgoing limit: 1% of shipped pieces defective
  Overlooked: 5% of the defects that are checked

  The plan as described
  =====================

  Level      Checks  Relaxes                            If a defect is found
  screening  all     to spot after 100 passes in a row  starts again
  spot       1/10    never                              goes to screening

  Defect rate  Checked  Removed  Shipped  Escaped  Outgoing  Limit
         0.5%    15.2%     0.1%    99.9%     0.5%      0.5%  met
           1%    22.4%     0.2%    99.8%     0.8%      0.8%  met
           4%    84.2%     3.2%    96.8%     0.8%      0.9%  met

  Defect rate  Made in screening  Made in spot
         0.5%               5.7%         94.3%
           1%              13.8%         86.2%
           4%              82.5%         17.5%
  """

pub const one_piece = """
  Outgoing limit: 10% of shipped pieces defective
  Overlooked: 0% of the defects that are checked

  The plan as described
  =====================

  Level  Checks  Relaxes                          If a defect is found
  full   all     to spot after 2 passes in a row  starts again
  spot   1/4     never                            goes to full

  Defect rate    Checked    Removed   Shipped  Escaped  Outgoing  Limit
          10%   29.1545%    2.9155%  97.0845%  7.0846%   7.2973%  met
         100%  100.0000%  100.0000%   0.0000%  0.0000%       n/a  met

  Defect rate  Made in full  Made in spot
          10%       5.5394%      94.4606%
         100%     100.0000%       0.0000%
  """

pub const three_levels = """
  Outgoing limit: 0.1% of shipped pieces defective
  Overlooked: 10% of the defects that are checked

  The plan as described
  =====================

  Level  Checks  Relaxes                           If a defect is found
  full   all     to half after 50 passes in a row  starts again
  half   1/2     to spot after 50 passes in a row  goes to full
  spot   1/8     never                             goes to full

  Defect rate   Checked  Removed   Shipped  Escaped  Outgoing  Limit
           2%  42.0360%  0.7566%  99.2434%  1.2434%   1.2529%  OVER

  Defect rate  Made in full  Made in half  Made in spot
           2%      25.0850%      20.2310%      54.6840%
  """

pub const probation = """
  Outgoing limit: 0.25% of shipped pieces defective
  Overlooked: 2% of the defects that are checked

  The plan as described
  =====================

  Level      Checks  Relaxes                            If a defect is found
  screening  all     to spot after 900 passes in a row  starts again
  probation  1/5     to spot after 900 passes in a row  goes to screening
  spot       1/10    never                              goes to probation

  Defect rate   Checked  Removed   Shipped  Escaped  Outgoing  Limit
        0.05%  12.9740%  0.0064%  99.9936%  0.0437%   0.0437%  met
         0.1%  17.5616%  0.0172%  99.9828%  0.0828%   0.0829%  met
         0.2%  32.1879%  0.0631%  99.9369%  0.1370%   0.1370%  met
         0.3%  52.6707%  0.1549%  99.8451%  0.1452%   0.1454%  met
         0.5%  86.5250%  0.4240%  99.5760%  0.0761%   0.0764%  met

  Defect rate  Made in screening  Made in probation  Made in spot
        0.05%            1.6505%           14.8849%      83.4645%
         0.1%            6.0352%           21.2992%      72.6656%
         0.2%           22.1176%           22.8212%      55.0612%
         0.3%           45.4904%           17.2933%      37.2163%
         0.5%           84.4567%            5.1394%      10.4039%
  """

pub const probation_winner = """
  Defect rate   Checked  Removed   Shipped  Escaped  Outgoing  Limit
        0.05%  11.2930%  0.0055%  99.9945%  0.0445%   0.0445%  met
         0.1%  14.4779%  0.0142%  99.9858%  0.0859%   0.0859%  met
         0.2%  26.2072%  0.0514%  99.9486%  0.1487%   0.1488%  met
         0.3%  44.9051%  0.1320%  99.8680%  0.1680%   0.1683%  met
         0.5%  82.2955%  0.4032%  99.5968%  0.0968%   0.0972%  met

  Defect rate  Made in screening  Made in probation  Made in spot
        0.05%            1.4367%           25.9128%      72.6506%
         0.1%            4.9755%           35.1184%      59.9061%
         0.2%           18.0080%           37.1616%      44.8304%
         0.3%           38.7834%           29.4873%      31.7293%
         0.5%           80.3283%            9.7763%       9.8953%
  """

pub const slackening = """
  Outgoing limit: 0.25% of shipped pieces defective
  Overlooked: 2% of the defects that are checked

  The plan as described
  =====================

  Level      Checks  Relaxes                            If a defect is found
  screening  all     to spot after 900 passes in a row  starts again
  probation  1/20    to spot after 900 passes in a row  goes to screening
  spot       1/10    never                              goes to probation

  Defect rate   Checked  Removed   Shipped  Escaped  Outgoing  Limit
        0.05%   8.9689%  0.0044%  99.9956%  0.0457%   0.0457%  met
         0.1%  10.7150%  0.0105%  99.9895%  0.0895%   0.0896%  met
         0.3%  34.6791%  0.1020%  99.8980%  0.1981%   0.1983%  met
         0.5%  74.9665%  0.3673%  99.6327%  0.1327%   0.1332%  met
           1%  99.6055%  0.9761%  99.0239%  0.0239%   0.0242%  met

  Defect rate  Made in screening  Made in probation  Made in spot
        0.05%            1.1410%           41.1599%      57.6991%
         0.1%            3.6823%           51.9817%      44.3360%
         0.3%           29.9515%           45.5447%      24.5038%
         0.5%           73.1746%           17.8114%       9.0141%
           1%           99.5773%            0.2818%       0.1409%
  """

pub const slackening_winner = """
  Defect rate   Checked  Removed   Shipped  Escaped  Outgoing  Limit
        0.05%   6.1212%  0.0030%  99.9970%  0.0471%   0.0471%  met
         0.1%   7.8035%  0.0076%  99.9924%  0.0924%   0.0924%  met
         0.3%  22.6289%  0.0665%  99.9335%  0.2335%   0.2337%  met
         0.5%  52.9118%  0.2593%  99.7407%  0.2408%   0.2414%  met
           1%  97.2400%  0.9530%  99.0470%  0.0471%   0.0476%  met

  Defect rate  Made in screening  Made in probation  Made in spot
        0.05%            0.5163%           12.6144%      86.8693%
         0.1%            1.9243%           19.5078%      78.5680%
         0.3%           17.2334%           25.1433%      57.6233%
         0.5%           49.5678%           16.4469%      33.9853%
           1%           97.0429%            0.9850%       1.9721%
  """

pub const high_counts = """
  Outgoing limit: 0.005% of shipped pieces defective
  Overlooked: 2% of the defects that are checked

  The plan as described
  =====================

  Level  Checks  Relaxes                               If a defect is found
  full   all     to spot after 10,000 passes in a row  starts again
  spot   1/10    never                                 goes to full

  Defect rate   Checked  Removed   Shipped  Escaped  Outgoing  Limit
      0.0005%  10.4497%  0.0001%  99.9999%  0.0005%   0.0005%  met
       0.001%  10.9172%  0.0001%  99.9999%  0.0009%   0.0009%  met
       0.002%  11.9075%  0.0002%  99.9998%  0.0018%   0.0018%  met
       0.005%  15.3526%  0.0008%  99.9992%  0.0043%   0.0043%  met
        0.01%  22.8434%  0.0022%  99.9978%  0.0078%   0.0078%  OVER

  Defect rate  Made in full  Made in spot
      0.0005%       0.4997%      99.5003%
       0.001%       1.0191%      98.9809%
       0.002%       2.1194%      97.8806%
       0.005%       5.9473%      94.0527%
        0.01%      14.2704%      85.7296%
  """

pub const high_counts_winner = """
  Defect rate   Checked  Removed   Shipped  Escaped  Outgoing  Limit
      0.0005%  11.0532%  0.0001%  99.9999%  0.0005%   0.0005%  met
       0.001%  12.2023%  0.0001%  99.9999%  0.0009%   0.0009%  met
       0.002%  14.8098%  0.0003%  99.9997%  0.0018%   0.0018%  met
       0.005%  25.3859%  0.0012%  99.9988%  0.0038%   0.0038%  met
        0.01%  51.0251%  0.0050%  99.9950%  0.0050%   0.0050%  met

  Defect rate  Made in full  Made in spot
      0.0005%       1.1702%      98.8298%
       0.001%       2.4470%      97.5530%
       0.002%       5.3442%      94.6558%
       0.005%      17.0955%      82.9045%
        0.01%      45.5834%      54.4166%
  """

pub const high_counts_span_winner = """
  Defect rate   Checked  Removed   Shipped  Escaped  Outgoing  Limit
      0.0005%  11.0555%  0.0001%  99.9999%  0.0005%   0.0005%  met
       0.001%  12.2073%  0.0001%  99.9999%  0.0009%   0.0009%  met
       0.002%  14.8217%  0.0003%  99.9997%  0.0018%   0.0018%  met
       0.005%  25.4305%  0.0012%  99.9988%  0.0038%   0.0038%  met
        0.01%  51.1426%  0.0050%  99.9950%  0.0050%   0.0050%  met

  Defect rate  Made in full  Made in spot
      0.0005%       1.1728%      98.8272%
       0.001%       2.4526%      97.5474%
       0.002%       5.3574%      94.6426%
       0.005%      17.1450%      82.8550%
        0.01%      45.7140%      54.2860%
  """

pub const bad_process = """
  Outgoing limit: 1% of shipped pieces defective
  Overlooked: 5% of the defects that are checked

  The plan as described
  =====================

  Level  Checks  Relaxes                            If a defect is found
  full   all     to spot after 100 passes in a row  starts again
  spot   1/10    never                              goes to full

  Defect rate   Checked  Removed   Shipped  Escaped  Outgoing  Limit
           5%  93.5190%  4.4422%  95.5578%  0.5579%   0.5838%  met
           6%  97.5197%  5.5586%  94.4414%  0.4414%   0.4674%  met
           7%  99.0845%  6.5891%  93.4109%  0.4109%   0.4399%  met
           8%  99.6689%  7.5748%  92.4252%  0.4252%   0.4601%  met
          10%  99.9584%  9.4960%  90.5040%  0.5040%   0.5569%  met

  Defect rate  Made in full  Made in spot
           5%      92.7989%       7.2011%
           6%      97.2441%       2.7559%
           7%      98.9827%       1.0173%
           8%      99.6321%       0.3679%
          10%      99.9538%       0.0462%
  """

pub const bad_process_winner = """
  Defect rate    Checked  Removed   Shipped  Escaped  Outgoing  Limit
           5%  100.0000%  4.7500%  95.2500%  0.2501%   0.2625%  met
           6%  100.0000%  5.7000%  94.3000%  0.3001%   0.3182%  met
           7%  100.0000%  6.6500%  93.3500%  0.3501%   0.3750%  met
           8%  100.0000%  7.6000%  92.4000%  0.4001%   0.4330%  met
          10%  100.0000%  9.5000%  90.5000%  0.5001%   0.5525%  met

  Defect rate  Made in full  Made in spot
           5%     100.0000%       0.0000%
           6%     100.0000%       0.0000%
           7%     100.0000%       0.0000%
           8%     100.0000%       0.0000%
          10%     100.0000%       0.0000%
  """

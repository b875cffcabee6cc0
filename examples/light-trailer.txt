Verdict: RETEST WITH MORE LOAD

Brake            Strength          Efficiency    Counted  Required
truck main       pass                   58.6%  103,600 N  88,290 N
truck backup     pass                   28.9%   51,100 N  44,145 N
truck parking    pass                   28.9%   51,100 N  28,253 N
trailer main     retest                 20.9%   20,600 N  44,145 N
trailer backup   pass (no wheels)        0.0%        0 N       0 N
trailer parking  pass                   20.7%   20,400 N  15,696 N

Wheels that need attention, worst first:
trailer axle 1 left
  retest: main brake locked at 10,200 N. Load this axle
trailer axle 1 right
  retest: main brake locked at 10,400 N. Load this axle
truck axle 2 right
  advisory: drags with 3,300 N, over the 2,884 N limit for this load

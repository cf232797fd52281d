The open month is 2027-01.

depot/roof: cost 48,000.00, salvage 0.00, posted 38,400.00, removed 2027-04

  Decision  For    Treatment    Why
  2027-04   storm  future only  the charges stop

  Disposal  For         Cost  Depreciation  Proceeds  Gain or loss
  2027-04   storm  48,000.00     39,600.00    500.00     -7,900.00

  Schedule             Charges  Book value
  2027-01 to 2027-03  1,200.00    8,400.00

depot/lift: cost 18,200.00, salvage 2,000.00, posted 6,000.00

  Decision  For     Treatment         Why
  2027-01   rebate  corrects history  the error is material
  2027-01   survey  future only       it's a changed estimate

  Catch-up  For      Charged       Due   Amount
  2027-01   rebate  6,000.00  5,400.00  -600.00

  Schedule             Charges  Book value
  2027-01 to 2027-12  3,600.00    9,200.00
  2028-01 to 2028-12  3,600.00    5,600.00
  2029-01 to 2029-12  3,600.00    2,000.00

depot/new-roof: cost 60,000.00, salvage 0.00, posted 0.00

  Schedule              Charges  Book value
  2027-04 to 2027-12  11,250.00   48,750.00
  2028-01 to 2028-12  15,000.00   33,750.00
  2029-01 to 2029-12  15,000.00   18,750.00
  2030-01 to 2030-12  15,000.00    3,750.00
  2031-01 to 2031-03   3,750.00        0.00

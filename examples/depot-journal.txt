The journal is for 2027-01 to 2027-04.

2027-01

  Component   Entry     For     Account                      Debit    Credit
  depot/roof  charge            expense                     400.00
                                accumulated depreciation              400.00
  depot/lift  cost      rebate  clearing                  1,800.00
                                cost                                1,800.00
  depot/lift  catch-up  rebate  accumulated depreciation    600.00
                                expense                               600.00
  depot/lift  charge            expense                     300.00
                                accumulated depreciation              300.00

  Total                        Debit    Credit
  cost                                1,800.00
  accumulated depreciation              100.00
  expense                     100.00
  clearing                  1,800.00

2027-02

  Component   Entry   For  Account                    Debit  Credit
  depot/roof  charge       expense                   400.00
                           accumulated depreciation          400.00
  depot/lift  charge       expense                   300.00
                           accumulated depreciation          300.00

  Total                      Debit  Credit
  accumulated depreciation          700.00
  expense                   700.00

2027-03

  Component   Entry   For  Account                    Debit  Credit
  depot/roof  charge       expense                   400.00
                           accumulated depreciation          400.00
  depot/lift  charge       expense                   300.00
                           accumulated depreciation          300.00

  Total                      Debit  Credit
  accumulated depreciation          700.00
  expense                   700.00

2027-04

  Component       Entry     For    Account                       Debit     Credit
  depot/roof      disposal  storm  accumulated depreciation  39,600.00
                                   clearing                     500.00
                                   gain or loss               7,900.00
                                   cost                                 48,000.00
  depot/lift      charge           expense                      300.00
                                   accumulated depreciation                300.00
  depot/new-roof  cost      storm  cost                      60,000.00
                                   clearing                             60,000.00
  depot/new-roof  charge           expense                    1,250.00
                                   accumulated depreciation              1,250.00

  Total                         Debit     Credit
  cost                      12,000.00
  accumulated depreciation  38,050.00
  expense                    1,550.00
  gain or loss               7,900.00
  clearing                             59,500.00

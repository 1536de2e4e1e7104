EXAMPLE MUTUAL INSURANCE                                   CONTENTS VALUATION

LINE  ROOM        DESCRIPTION         CAT    QTY       RCV  AGE   DEPREC       ACV
----  ----------  ------------------  ---  -----  --------  ---  -------  --------
 101  LIVING RM   SOFA LTHR 3-SEAT    FRN   1 EA  1,500.00    4   300.00  1,200.00
 102  LIVING RM   TV SAMSUNG 55IN     ELC   1 EA    650.00    5   325.00    325.00
 103  LIVING RM   LAMP                LIT   1 EA     60.00    4    12.00     48.00
 104  KITCHEN     CHAIR DINING OAK    FRN   4 EA    340.00    4    68.00    272.00
 105  KITCHEN     KITCHENAID STAND M  APP   1 EA    379.99    3    57.00    322.99
 106  KITCHEN     MISC UTENSILS       KIT  1 LOT     35.00    3     7.00     28.00
 107  MSTR BDRM   BOOKCASE WLNT       FRN   1 EA    320.00    4   160.00    160.00
 108  MSTR BDRM   SHIRTS ASST         CLO  12 EA    216.00    2    86.40    129.60

      TOTAL                                       3,500.99      1,015.40  2,485.59

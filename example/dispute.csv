Finding,Item,Line,Room,Claimed as,Valued as,Quantity,Claimed,Allowed,Difference,Match,Note
Missing,5,,Living room,Grandma’s violin,,1,2400.00,0.00,2400.00,,
Reduced count,7,,Kitchen,Oak dining chairs,,2,170.00,0.00,170.00,,"Claimed 6, valued 4 on line 104."
"Inconsistent age deduction","","102","LIVING RM","","TV SAMSUNG 55IN","","0.00","-195.00","195.00","","50% ($325.00) was taken off, but that's for an age of 5 and the age claimed is 2, which would make it $130.00."
"Inconsistent age deduction","","107","MSTR BDRM","","BOOKCASE WLNT","","0.00","-96.00","96.00","","50% ($160.00) was taken off, but line 104 (CHAIR DINING OAK) is the same kind and the same age, at 20%, which would make it $64.00."
Lumped together,9,106,Kitchen,Wooden utensils,MISC UTENSILS,8,36.00,15.00,21.00,check,Its share of a lot that's valued at $35.00.
Lumped together,10,106,Kitchen,Barbecue utensils,MISC UTENSILS,4,48.00,20.00,28.00,check,Its share of a lot that's valued at $35.00.
Lumped together,11,108,Master bedroom,Dress shirts,SHIRTS ASST,5,225.00,90.00,135.00,likely,"Part of a line of 12. Claimed at $45.00 each, valued at $18.00."
"Lumped together","12","108","Master bedroom","T-shirts","SHIRTS ASST","7","105.00","126.00","-21.00","likely","Part of a line of 12. Claimed at $15.00 each, valued at $18.00."
Lower price,1,101,Living room,"Leather couch, three seats",SOFA LTHR 3-SEAT,1,1800.00,1500.00,300.00,likely,"Claimed at $1,800.00 each, valued at $1,500.00."
Question,3,,Living room,Brass lamp,,1,60.00,0.00,60.00,,Question 1: is this line 103?
Question,4,,Living room,Stained glass lamp,,1,60.00,0.00,60.00,,Question 1: is this line 103?
"Question","","103","LIVING RM","","LAMP","1","0.00","60.00","-60.00","","Question 1: is this item 3 or 4?"
"Other age deduction","","101","LIVING RM","","SOFA LTHR 3-SEAT","","0.00","-300.00","300.00","",""
"Other age deduction","","102","LIVING RM","","TV SAMSUNG 55IN","","0.00","-130.00","130.00","",""
"Other age deduction","","103","LIVING RM","","LAMP","","0.00","-12.00","12.00","",""
"Other age deduction","","104","KITCHEN","","CHAIR DINING OAK","","0.00","-68.00","68.00","",""
"Other age deduction","","105","KITCHEN","","KITCHENAID STAND M","","0.00","-57.00","57.00","",""
"Other age deduction","","106","KITCHEN","","MISC UTENSILS","","0.00","-7.00","7.00","",""
"Other age deduction","","107","MSTR BDRM","","BOOKCASE WLNT","","0.00","-64.00","64.00","",""
"Other age deduction","","108","MSTR BDRM","","SHIRTS ASST","","0.00","-86.40","86.40","",""
Same price,2,102,Living room,Samsung 55 inch television,TV SAMSUNG 55IN,1,650.00,650.00,0.00,likely,
Same price,7,104,Kitchen,Oak dining chairs,CHAIR DINING OAK,4,340.00,340.00,0.00,likely,
Same price,8,105,Kitchen,KitchenAid stand mixer,KITCHENAID STAND M,1,379.99,379.99,0.00,likely,
Same price,6,107,Living room,Walnut bookshelf,BOOKCASE WLNT,1,320.00,320.00,0.00,likely,Moved to MSTR BDRM.
Total,,,,,,,6593.99,2485.59,4108.40,,

Item #,Room,Description,Qty,Unit price,Age
1,Living room,"Leather couch, three seats",1,"$1,800.00",4
2,Living room,Samsung 55 inch television,1,$650.00,2
3,Living room,Brass lamp,1,$60.00,4
4,Living room,Stained glass lamp,1,$60.00,4
5,Living room,Grandma’s violin,1,"$2,400.00",70
6,Living room,Walnut bookshelf,1,$320.00,4
7,Kitchen,Oak dining chairs,6,$85.00,4
8,Kitchen,KitchenAid stand mixer,1,$379.99,3
9,Kitchen,Wooden utensils,8,$4.50,3
10,Kitchen,Barbecue utensils,4,$12.00,3
11,Master bedroom,Dress shirts,5,$45.00,2
12,Master bedroom,T-shirts,7,$15.00,2

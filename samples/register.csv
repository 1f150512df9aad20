id,name,region,remark
101,Абай,Қарағанды,
102,Ақтөбе,Ақтөбе,
103,Алматы,Алматы,
104,Аягөз,Абай,
105,Әйет,Қостанай,
106,Есіл,Ақмола,
107,Индер,Атырау,
108,Қазалы,Қызылорда,
109,Орал,Батыс Қазақстан,
110,Тараз,Жамбыл,
111,Шу,Жамбыл,
112,ТЭЦ-2,Алматы,
113,Іле,Алматы,
114,Иле,Жамбыл,made up to merge with Іле
115,Асхат,Ақмола,made up
116,Ашат,Ақтөбе,made up to merge with Асхат
117,Семей,Абай,its й is typed as и and an accent
118,Жетiсай,Түркістан,its і is typed as a Latin i

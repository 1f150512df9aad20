id,name,remark
101,Абай,
102,Ақтөбе,
103,Алматы,
104,Аягөз,
105,Әйет,
106,Есіл,
107,Индер,
108,Қазалы,
109,Орал,
110,Тараз,
111,Шу,
112,ТЭЦ-2,
113,Іле,
114,Иле,made up to merge with Іле
115,Асхат,made up
116,Ашат,made up to merge with Асхат
117,Семей,its й is typed as и and an accent
118,Жетiсай,its і is typed as a Latin i

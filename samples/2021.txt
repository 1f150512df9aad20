# A sample modeled on the alphabet of 2021, and not an official table.
# It has both a dotted and a dotless i, and no spellings for the letters of Russian loans.

[letters]
A a
Ä ä
B b
D d
E e
F f
G g
Ğ ğ
H h
I ı
İ i
J j
K k
L l
M m
N n
Ñ ñ
O o
Ö ö
P p
Q q
R r
S s
Ş ş
T t
U u
Ū ū
Ü ü
V v
Y y
Z z

[spellings]
а a
ә ä
б b
в v
г g
ғ ğ
д d
е e
ж j
з z
и i
й i
к k
қ q
л l
м m
н n
ң ñ
о o
ө ö
п p
р r
с s
т t
у u
ұ ū
ү ü
ф f
х h
һ h
ш ş
ы y
і ı

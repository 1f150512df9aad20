# A sample modeled on the alphabet of 2018, and not an official table.
# It has digraphs, gives i and ı the same capital, and drops the hard and soft signs.

[letters]
A a
Á á
B b
D d
E e
F f
G g
Ǵ ǵ
H h
I i
I ı
J j
K k
L l
M m
N n
Ń ń
O o
Ó ó
P p
Q q
R r
S s
T t
U u
Ú ú
V v
Y y
Ý ý
Z z
Sh sh
Ch ch

[spellings]
а a
ә á
б b
в v
г g
ғ ǵ
д d
е e
ё ıo
ж j
з z
и ı
й ı
к k
қ q
л l
м m
н n
ң ń
о o
ө ó
п p
р r
с s
т t
у ý
ұ u
ү ú
ф f
х h
һ h
ц ts
ч ch
ш sh
щ shsh
ъ (dropped)
ы y
і i
ь (dropped)
э e
ю ıý
я ıa

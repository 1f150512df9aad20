# A sample modeled on the alphabet of 2017, and not an official table.
# It marks letters with apostrophes.

[letters]
A a
A' a'
B b
D d
E e
F f
G g
G' g'
H h
I i
I' i'
J j
K k
L l
M m
N n
N' n'
O o
O' o'
P p
Q q
R r
S s
S' s'
C' c'
T t
U u
U' u'
V v
Y y
Y' y'
Z z

[spellings]
а a
ә a'
б b
в v
г g
ғ g'
д d
е e
ж j
з z
и i'
й i'
к k
қ q
л l
м m
н n
ң n'
о o
ө o'
п p
р r
с s
т t
у y'
ұ u
ү u'
ф f
х h
һ h
ч c'
ш s'
ы y
і i

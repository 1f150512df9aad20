# The Kazakh Cyrillic alphabet.

[signs]
- . , ( ) № 0 1 2 3 4 5 6 7 8 9

[letters]
А а
Ә ә
Б б
В в
Г г
Ғ ғ
Д д
Е е
Ё ё
Ж ж
З з
И и
Й й
К к
Қ қ
Л л
М м
Н н
Ң ң
О о
Ө ө
П п
Р р
С с
Т т
У у
Ұ ұ
Ү ү
Ф ф
Х х
Һ һ
Ц ц
Ч ч
Ш ш
Щ щ
Ъ ъ
Ы ы
І і
Ь ь
Э э
Ю ю
Я я

# A small club race. The people and clubs are made up.

[event]
name; Korpijärven kevätrastit
first start; 11:00

[courses]
# course; first checkpoint; interval in minutes
A; 31; 3
B; 31; 2
C; 45; 2

[classes]
# class; course; vacancies, if any
H21; A; 1
H40; A; 1
D21; B; 1
D40; B; 1
H12; C; 1
D12; C; 1

[runners]
# name; club, if any; class; fixed start, if any
Heikkinen Antti;  Korven Kiertäjät;  H21
Salo Joonas;      Korven Kiertäjät;  H21
Öhman Niklas;     Korven Kiertäjät;  H21; 11:00
Laine Tuomas;     Harjun Rasti;      H21
Rantanen Ville;   Harjun Rasti;      H21
Åberg Emil;       Ämmänsuon Suunta;  H21
Nieminen Oskari;  ;                  H21
Virtanen Mikko;   Korven Kiertäjät;  H40
Koskinen Jari;    Korven Kiertäjät;  H40
Mäkelä Petri;     Harjun Rasti;      H40
Lehtonen Sami;    Ämmänsuon Suunta;  H40
Ojala Aino;       Korven Kiertäjät;  D21
Salo Venla;       Korven Kiertäjät;  D21
Laine Emmi;       Harjun Rasti;      D21
Hämäläinen Iida;  Harjun Rasti;      D21
Åberg Sofia;      Ämmänsuon Suunta;  D21
Kallio Noora;     Ämmänsuon Suunta;  D21; 11:20
Virtanen Liisa;   Korven Kiertäjät;  D40
Mäkelä Sanna;     Harjun Rasti;      D40
Järvinen Outi;    Harjun Rasti;      D40
Lehtonen Riikka;  Ämmänsuon Suunta;  D40
Koskinen Eetu;    Korven Kiertäjät;  H12
Heikkinen Onni;   Korven Kiertäjät;  H12
Lehtonen Leevi;   Ämmänsuon Suunta;  H12
Koskinen Helmi;   Korven Kiertäjät;  D12
Järvinen Aada;    Harjun Rasti;      D12
Rantanen Siiri;   Harjun Rasti;      D12

[families]
# runner; runner; minutes apart
Virtanen Mikko; Virtanen Liisa; 35
Laine Tuomas;   Laine Emmi;     30

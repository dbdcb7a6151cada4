{
  "classes": {
    "short": "aeiouöü",
    "weak": "aeouöü",
    "back": "aou",
    "vowel": "aeiouöüəаэиоуөү",
    "consonant": "bčdgγǰklmnqrst",
    "palatal": "гжчш",
    "hard": "бвдзлмрстхц"
  },
  "rules": [
    {"name": "long-aga", "from": "aγa", "to": "аа"},
    {"name": "long-ege", "from": "ege", "to": "ээ"},
    {"name": "long-oga", "from": "oγa", "to": "оо"},
    {"name": "long-agu", "from": "aγu", "to": "уу"},
    {"name": "long-egue", "from": "egü", "to": "үү"},
    {"name": "hidden-n", "from": "n", "to": "", "left": "<short><consonant><short>", "right": "#", "alternatives": [{"to": "н", "cost": 1}]},
    {"name": "soft-sign", "from": "i", "to": "ь", "left": "<back><consonant>", "right": "#"},
    {"name": "final-vowel", "from": "<short>", "to": "", "left": "<vowel><consonant>", "right": "#"},
    {"name": "ls", "from": "u", "to": "", "left": "l", "right": "s#"},
    {"name": "rounding", "from": "e", "to": "ө", "left": "#", "right": "<consonant>ü", "alternatives": [{"to": "э", "cost": 2}]},
    {"name": "ng", "from": "ngγ", "to": "ng"},
    {"name": "weak-vowel", "from": "<weak>", "to": "ə", "left": "<vowel><consonant>", "note": "Harmony decides what ə becomes."},
    {"name": "weak-after-cluster", "from": "<weak>", "to": "ə", "left": "<vowel><consonant><consonant>"},
    {"name": "glide-yi", "from": "yi", "to": "й", "left": "<vowel>"},
    {"name": "glide-i", "from": "i", "to": "й", "left": "<vowel>"},
    {"name": "ch", "from": "č", "to": "ч", "right": "i"},
    {"name": "zh", "from": "ǰ", "to": "ж", "right": "i"},
    {"name": "sh", "from": "s", "to": "ш", "right": "i"},
    {"name": "a", "from": "a", "to": "а"},
    {"name": "e", "from": "e", "to": "э"},
    {"name": "i", "from": "i", "to": "и"},
    {"name": "o", "from": "o", "to": "о"},
    {"name": "u", "from": "u", "to": "у"},
    {"name": "oe", "from": "ö", "to": "ө"},
    {"name": "ue", "from": "ü", "to": "ү"},
    {"name": "b", "from": "b", "to": "б"},
    {"name": "c", "from": "č", "to": "ц"},
    {"name": "d", "from": "d", "to": "д"},
    {"name": "g", "from": "g", "to": "г"},
    {"name": "gamma", "from": "γ", "to": "г"},
    {"name": "j", "from": "ǰ", "to": "з"},
    {"name": "k", "from": "k", "to": "х"},
    {"name": "l", "from": "l", "to": "л"},
    {"name": "m", "from": "m", "to": "м"},
    {"name": "n", "from": "n", "to": "н"},
    {"name": "q", "from": "q", "to": "х"},
    {"name": "r", "from": "r", "to": "р"},
    {"name": "s", "from": "s", "to": "с"},
    {"name": "t", "from": "t", "to": "т"}
  ],
  "suffixes": [
    {"name": "separated-vowel", "forms": ["-a", "-e"], "to": ""},
    {"name": "genitive-after-n", "forms": ["-u", "-ü"], "left": "н", "to": "ɨ"},
    {"name": "genitive-after-palatal", "forms": ["-un", "-ün", "-yin"], "left": "<palatal>", "to": "ийн"},
    {"name": "genitive", "forms": ["-un", "-ün", "-yin"], "left": "<hard>", "to": "ɨн"},
    {"name": "dative-t", "forms": ["-tur", "-tür"], "to": "т"},
    {"name": "dative-d", "forms": ["-dur", "-dür"], "to": "д", "alternatives": [{"to": "əд", "cost": 1}]},
    {"name": "ablative", "forms": ["-ača", "-eče"], "to": "əəс"},
    {"name": "instrumental", "forms": ["-iyar", "-iyer", "-bar", "-ber"], "to": "əəр"}
  ],
  "harmony": [
    {"name": "four-way", "vowels": "ə", "otherwise": "э", "agree": [{"after": "ау", "to": "а"}, {"after": "о", "to": "о"}, {"after": "эү", "to": "э"}, {"after": "ө", "to": "ө"}]},
    {"name": "two-way", "vowels": "ɨ", "otherwise": "ий", "agree": [{"after": "аоу", "to": "ы"}, {"after": "эөү", "to": "ий"}]}
  ]
}

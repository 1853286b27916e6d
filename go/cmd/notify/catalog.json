{
  "fallback": "en",
  "languages": [
    {
      "tag": "en",
      "pluralRules": [{"form": "one", "condition": "i = 1 and v = 0"}],
      "genders": ["female", "male"],
      "decimalSeparator": ".",
      "groupSeparator": ",",
      "groupSizes": [3],
      "pairJoiner": " and ",
      "middleJoiner": ", ",
      "lastJoiner": " and "
    },
    {
      "tag": "zorvan",
      "pluralRules": [
        {"form": "one", "condition": "v = 0 and i % 10 = 1 and i % 100 != 11"},
        {"form": "few", "condition": "v = 0 and i % 10 = 2..4"},
        {"form": "part", "condition": "f != 0"}
      ],
      "genders": ["female", "male", "elder"],
      "decimalSeparator": ",",
      "groupSeparator": "'",
      "groupSizes": [3, 2],
      "pairJoiner": " u ",
      "middleJoiner": "; ",
      "lastJoiner": " ut "
    }
  ],
  "messages": [
    {
      "name": "photos_added",
      "parameters": [{"name": "actor", "kind": "person"}, {"name": "count", "kind": "number"}],
      "template": "{actor} added {count: one {a photo} other {{count} photos}} to {actor: female {her} male {his} neutral {their}} album."
    },
    {
      "name": "walk_finished",
      "parameters": [{"name": "distance", "kind": "number", "maxDecimals": 1}],
      "template": "You walked {distance} {distance: one {mile} other {miles}}."
    },
    {
      "name": "photo_liked",
      "parameters": [{"name": "likers", "kind": "group", "maxNames": 2}],
      "template": "{likers}{likers.others: =0 {} one { and {likers.others} other} other { and {likers.others} others}} {likers.count: one {likes} other {like}} your photo."
    },
    {
      "name": "photos_unseen",
      "parameters": [{"name": "count", "kind": "number", "cap": 99}],
      "template": "You have {count} new {count: one {photo} other {photos}}."
    }
  ],
  "translations": [
    {
      "message": "photos_added",
      "language": "zorvan",
      "template": "{actor} sel{actor: female {a} male {o} elder {um} neutral {}}{count: one {} few, part, other {ri}} {count} {count: one {pik} few {pika} part, other {pikov}}."
    },
    {
      "message": "walk_finished",
      "language": "zorvan",
      "template": "Tu gadar {distance} {distance: one {vel} few {vela} other {velov}}."
    },
    {
      "message": "photo_liked",
      "language": "zorvan",
      "template": "{likers}{likers.others: =0 {} one { ut {likers.others} dren} few, part, other { ut {likers.others} drenov}} mir{likers: female {a} male {o} elder {um} neutral {}}{likers.count: =1 {} one, few, part, other {ri}} tu pik."
    },
    {
      "message": "photos_unseen",
      "language": "zorvan",
      "template": "Tu hav {count} nov {count: one {pik} few {pika} part, other {pikov}}."
    }
  ]
}

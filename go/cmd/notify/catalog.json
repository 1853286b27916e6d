{
  "fallback": "en",
  "languages": [
    {
      "tag": "en",
      "pluralRules": [{"form": "one", "condition": "i = 1 and v = 0"}],
      "genders": ["female", "male"],
      "decimalSeparator": ".",
      "groupSeparator": ",",
      "groupSizes": [3]
    },
    {
      "tag": "zorvan",
      "pluralRules": [
        {"form": "one", "condition": "v = 0 and i % 10 = 1 and i % 100 != 11"},
        {"form": "few", "condition": "v = 0 and i % 10 = 2..4"},
        {"form": "part", "condition": "f != 0"}
      ],
      "genders": ["female", "male", "elder"],
      "decimalSeparator": ",",
      "groupSeparator": "'",
      "groupSizes": [3, 2]
    }
  ],
  "messages": [
    {
      "name": "photos_added",
      "parameters": [{"name": "actor", "kind": "person"}, {"name": "count", "kind": "number"}],
      "template": "{actor} added {count: one {a photo} other {{count} photos}} to {actor: female {her} male {his} neutral {their}} album."
    },
    {
      "name": "walk_finished",
      "parameters": [{"name": "distance", "kind": "number", "maxDecimals": 1}],
      "template": "You walked {distance} {distance: one {mile} other {miles}}."
    }
  ],
  "translations": [
    {
      "message": "photos_added",
      "language": "zorvan",
      "template": "{actor} sel{actor: female {a} male {o} elder {um} neutral {}}{count: one {} few, part, other {ri}} {count} {count: one {pik} few {pika} part, other {pikov}}."
    },
    {
      "message": "walk_finished",
      "language": "zorvan",
      "template": "Tu gadar {distance} {distance: one {vel} few {vela} other {velov}}."
    }
  ]
}

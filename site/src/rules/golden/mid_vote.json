{
  "building": "Elm House",
  "register": {
    "apartments": [
      {"label": "1", "owner": "Ana", "share": 45},
      {"label": "2", "owner": "Ben", "share": 30},
      {"label": "3", "owner": "Cy", "share": 20},
      {"label": "4", "owner": "Ana", "share": 5}
    ]
  },
  "bylaws": {
    "quorum": {"comparison": "more_than", "numerator": 1, "denominator": 2},
    "majorities": [
      {"name": "Simple majority", "threshold": {"comparison": "more_than", "numerator": 1, "denominator": 2}, "base": "cast"},
      {"name": "Two thirds", "threshold": {"comparison": "at_least", "numerator": 2, "denominator": 3}, "base": "represented"},
      {"name": "Absolute majority", "threshold": {"comparison": "more_than", "numerator": 1, "denominator": 2}, "base": "building"},
      {"name": "Unanimity", "threshold": {"comparison": "at_least", "numerator": 1, "denominator": 1}, "base": "building"}
    ],
    "allows_substitutes": true
  },
  "room": {"present": ["Ben"], "slips": {"Ana": {"proxy": "Gus", "substitute": "Ben"}}},
  "open_vote": {
    "motion": "Bikes",
    "majority": {
      "name": "Two thirds",
      "threshold": {"comparison": "at_least", "numerator": 2, "denominator": 3},
      "base": "represented"
    },
    "quorum": {"comparison": "more_than", "numerator": 1, "denominator": 2},
    "opened_at": "1970-01-01T00:00:00.000Z",
    "roll": [
      {"apartment": {"label": "1", "owner": "Ana", "share": 45}, "voter": {"name": "Ben", "capacity": {"substitute": "Gus"}}},
      {"apartment": {"label": "2", "owner": "Ben", "share": 30}, "voter": {"name": "Ben", "capacity": "owner"}},
      {"apartment": {"label": "3", "owner": "Cy", "share": 20}, "voter": {"name": "Cy", "capacity": "owner"}},
      {"apartment": {"label": "4", "owner": "Ana", "share": 5}, "voter": {"name": "Ben", "capacity": {"substitute": "Gus"}}}
    ],
    "hands": {"Ben": "against"},
    "gone": ["Cy"]
  },
  "closed_votes": [
    {"motion": "Roof", "majority": {"name": "Simple majority", "threshold": {"comparison": "more_than", "numerator": 1, "denominator": 2}, "base": "cast"}, "quorum": {"comparison": "more_than", "numerator": 1, "denominator": 2}, "opened_at": "1970-01-01T00:00:00.000Z", "roll": [{"apartment": {"label": "1", "owner": "Ana", "share": 45}, "voter": {"name": "Gus", "capacity": "proxy"}}, {"apartment": {"label": "2", "owner": "Ben", "share": 30}, "voter": {"name": "Ben", "capacity": "owner"}}, {"apartment": {"label": "3", "owner": "Cy", "share": 20}, "voter": {"name": "Cy", "capacity": "owner"}}, {"apartment": {"label": "4", "owner": "Ana", "share": 5}, "voter": {"name": "Gus", "capacity": "proxy"}}], "hands": {"Gus": "in_favor", "Ben": "against", "Cy": "abstain"}, "gone": []}
  ],
  "journal": [
    {"at": "1970-01-01T00:00:00.000Z", "text": "Ana named Gus as proxy"},
    {"at": "1970-01-01T00:00:00.000Z", "text": "Ben arrived"},
    {"at": "1970-01-01T00:00:00.000Z", "text": "Cy arrived"},
    {"at": "1970-01-01T00:00:00.000Z", "text": "Gus arrived"},
    {"at": "1970-01-01T00:00:00.000Z", "text": "A vote opened on “Roof”"},
    {"at": "1970-01-01T00:00:00.000Z", "text": "The vote closed"},
    {"at": "1970-01-01T00:00:00.000Z", "text": "Gus left, handing over to Ben"},
    {"at": "1970-01-01T00:00:00.000Z", "text": "A vote opened on “Bikes”"},
    {"at": "1970-01-01T00:00:00.000Z", "text": "Cy left"}
  ]
}

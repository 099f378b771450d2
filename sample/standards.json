{
  "papers": [
    {
      "name": "Valley Gazette",
      "rules": [
        {"rule": "size", "allowed": ["5x5", "7x7"]},
        {"rule": "symmetry", "any_of": ["rotational"]},
        {"rule": "connected"},
        {"rule": "all_checked"},
        {"rule": "min_length", "length": 3},
        {"rule": "no_duplicates"},
        {"rule": "no_giveaways", "min_length": 4, "endings": ["s", "ed", "ing"]},
        {"rule": "no_repeats", "days": 90}
      ],
      "editions": [
        {
          "days": ["monday", "tuesday"],
          "pass_mark": 50,
          "rules": [{"rule": "no_obscure_crossings", "below": 40}]
        },
        {
          "days": ["friday", "saturday"],
          "pass_mark": 40,
          "rules": [{"rule": "min_rating", "rating": 35, "penalty": 5}]
        }
      ]
    },
    {
      "name": "Harbor Herald",
      "rules": [
        {"rule": "symmetry", "any_of": ["rotational", "left_right"]},
        {"rule": "max_clue_length", "length": 40},
        {"rule": "no_giveaways", "scope": "own_clue"},
        {"rule": "no_repeats", "days": 30, "min_length": 4}
      ],
      "editions": [{"days": ["monday", "wednesday", "friday"], "pass_mark": 45}]
    },
    {
      "name": "Metro Courier",
      "rules": [
        {"rule": "size", "allowed": ["21x21"]},
        {"rule": "max_entries", "count": 140},
        {"rule": "max_blocks", "percent": 17}
      ],
      "editions": [{"days": ["sunday"], "pass_mark": 50}]
    }
  ]
}

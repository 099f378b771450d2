{
  "papers": [
    {
      "name": "Valley Gazette",
      "rules": [{"rule": "min_rating", "rating": 30}, {"rule": "max_rebus", "count": 4}],
      "editions": [
        {"days": ["thursday"], "pass_mark": 45, "rules": [{"rule": "theme", "min": 2, "max": 5}]},
        {"days": ["saturday"], "pass_mark": 35, "rules": [{"rule": "theme", "min": 0, "max": 0}]}
      ]
    },
    {"name": "Harbor Herald", "editions": [{"days": ["friday"], "pass_mark": 35}]}
  ]
}

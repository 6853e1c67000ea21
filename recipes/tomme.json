{
  "name": "tomme",
  "stages": [
    { "task": "turn", "from": 1, "to": 10, "every": 2, "mandatory": 4 },
    { "task": "turn", "from": 11, "to": 90, "every": 7 },
    { "task": "wash", "from": 5, "to": 30, "every": 3, "leeway": 1 },
    { "task": "brush", "from": 21, "to": 90, "every": 7, "leeway": 2 }
  ],
  "gaps": [
    { "first": "turn", "then": "turn", "days": 2 },
    { "first": "wash", "then": "wash", "days": 2 },
    { "first": "wash", "then": "brush", "days": 2 }
  ]
}

{
  "family": {
    "people": [
      {
        "name": "Arthur",
        "sex": "male",
        "birth_parents": [],
        "adoptive_parents": []
      },
      {
        "name": "Beryl",
        "sex": "female",
        "birth_parents": [],
        "adoptive_parents": []
      },
      {
        "name": "Hana",
        "sex": "female",
        "birth_parents": [],
        "adoptive_parents": []
      },
      {
        "name": "Colin",
        "sex": "male",
        "birth_parents": [
          0,
          1
        ],
        "adoptive_parents": []
      },
      {
        "name": "Daisy",
        "sex": "female",
        "birth_parents": [
          0,
          1
        ],
        "adoptive_parents": []
      },
      {
        "name": "Omar",
        "sex": "male",
        "birth_parents": [],
        "adoptive_parents": []
      },
      {
        "name": "Emil",
        "sex": "male",
        "birth_parents": [
          3,
          2
        ],
        "adoptive_parents": [],
        "twin": {
          "birth": 1,
          "egg": 1
        }
      },
      {
        "name": "Finn",
        "sex": "male",
        "birth_parents": [
          3,
          2
        ],
        "adoptive_parents": [],
        "twin": {
          "birth": 1,
          "egg": 1
        }
      },
      {
        "name": "Gita",
        "sex": "female",
        "birth_parents": [
          5,
          4
        ],
        "adoptive_parents": []
      },
      {
        "name": "Ivy",
        "sex": "female",
        "birth_parents": [],
        "adoptive_parents": [
          5,
          4
        ]
      },
      {
        "name": "Jade",
        "sex": "female",
        "birth_parents": [
          7,
          8
        ],
        "adoptive_parents": []
      },
      {
        "name": "Kofi",
        "sex": "male",
        "birth_parents": [
          7,
          8
        ],
        "adoptive_parents": []
      }
    ],
    "couples": [
      {
        "first": 0,
        "second": 1
      },
      {
        "first": 2,
        "second": 3
      },
      {
        "first": 4,
        "second": 5
      },
      {
        "first": 7,
        "second": 8
      }
    ]
  },
  "places": [
    {
      "generation": 0,
      "column": 2
    },
    {
      "generation": 0,
      "column": 4
    },
    {
      "generation": 1,
      "column": 0
    },
    {
      "generation": 1,
      "column": 2
    },
    {
      "generation": 1,
      "column": 4
    },
    {
      "generation": 1,
      "column": 6
    },
    {
      "generation": 2,
      "column": 0
    },
    {
      "generation": 2,
      "column": 2
    },
    {
      "generation": 2,
      "column": 4
    },
    {
      "generation": 2,
      "column": 6
    },
    {
      "generation": 3,
      "column": 2
    },
    {
      "generation": 3,
      "column": 4
    }
  ]
}

{
  "number": 2027,
  "withdrawn": [
    "Uma Nair",
    "Ada Novak",
    "Jun Mori",
    "Sol Vega",
    "Émile Roux",
    "Hana Cho",
    "李娜",
    "Lena Weiß",
    "Pia Moss",
    "Omar Said",
    "Quin Ash",
    "Ben Hale",
    "de Vries"
  ],
  "matches": [
    {
      "first": {
        "name": "Bea Quist",
        "club": "Harbour",
        "seed": 1
      }
    },
    {
      "first": {
        "name": "Nia Cole",
        "club": "Castle",
        "seed": 5
      },
      "second": {
        "name": "Cleo Marsh",
        "club": "Harbour"
      }
    },
    {
      "first": {
        "name": "Gus Pike",
        "club": "Harbour"
      },
      "second": {
        "name": "Åsa Lind",
        "club": "Harbour"
      }
    },
    {
      "first": {
        "name": "Max O'Neill",
        "club": "Harbour",
        "seed": 4
      },
      "second": {
        "name": "Ray, Tom",
        "club": "Mill Lane"
      }
    },
    {
      "first": {
        "name": "Ines Costa",
        "club": "Harbour",
        "seed": 2
      }
    },
    {
      "first": {
        "name": "Eva Stein",
        "club": "Harbour"
      },
      "second": {
        "name": "Ivo Petrov",
        "club": "Castle"
      }
    },
    {
      "first": {
        "name": "Dev Rao",
        "club": "Harbour"
      },
      "second": {
        "name": "Finn Walsh",
        "club": "Harbour"
      }
    },
    {
      "first": {
        "name": "Kai Berg",
        "club": "Harbour",
        "seed": 3
      },
      "second": {
        "name": "Zoë Kim",
        "club": "Harbour"
      }
    }
  ]
}

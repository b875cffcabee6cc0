{
  "truck": {
    "design_kg": 18000,
    "axles": [{
      "weight_kg": 6200,
      "design_kg": 7100,
      "left": {
        "drag_newtons": 400,
        "runs": [{
          "systems": ["main"],
          "readings": [
            { "bar": 1, "newtons": 4100 },
            { "bar": 3, "newtons": 12500 }
          ],
          "lock": { "bar": 5.2, "newtons": 21000 }
        }]
      },
      "right": {
        "drag_newtons": 450,
        "runs": [{
          "systems": ["main"],
          "readings": [
            { "bar": 1, "newtons": 3900 },
            { "bar": 3, "newtons": 12100 }
          ],
          "lock": { "bar": 5.4, "newtons": 21400 }
        }]
      }
    }, {
      "weight_kg": 9800,
      "design_kg": 11500,
      "left": {
        "drag_newtons": 600,
        "runs": [{
          "systems": ["main"],
          "readings": [
            { "bar": 1, "newtons": 5200 },
            { "bar": 3, "newtons": 16400 },
            { "bar": 6, "newtons": 31000 }
          ]
        }, {
          "systems": ["backup", "parking"],
          "readings": [
            { "bar": 0, "newtons": 26000 }
          ]
        }]
      },
      "right": {
        "drag_newtons": 3300,
        "runs": [{
          "systems": ["main"],
          "readings": [
            { "bar": 1, "newtons": 5000 },
            { "bar": 3, "newtons": 15800 },
            { "bar": 6, "newtons": 30200 }
          ]
        }, {
          "systems": ["backup", "parking"],
          "readings": [
            { "bar": 0, "newtons": 25100 }
          ]
        }]
      }
    }]
  },
  "trailer": {
    "design_kg": 10000,
    "axles": [{
      "weight_kg": 3100,
      "design_kg": 10000,
      "left": {
        "drag_newtons": 200,
        "runs": [{
          "systems": ["main"],
          "readings": [
            { "bar": 1, "newtons": 4300 }
          ],
          "lock": { "bar": 2.4, "newtons": 10200 }
        }, {
          "systems": ["parking"],
          "lock": { "bar": 0, "newtons": 10100 }
        }]
      },
      "right": {
        "drag_newtons": 250,
        "runs": [{
          "systems": ["main"],
          "readings": [
            { "bar": 1, "newtons": 4100 }
          ],
          "lock": { "bar": 2.5, "newtons": 10400 }
        }, {
          "systems": ["parking"],
          "lock": { "bar": 0, "newtons": 10300 }
        }]
      }
    }]
  }
}

// The districts of the old city, row by row as they lie on the map. The streets were drawn by hand,
// and the planner chose the poles and the lamps.
import ./draft { Draft, Lamp }

pub const drafts: List<Draft> = [
  Draft {
    name: "Lamplighter's Row",
    buildings: [[(0, 0), (176, 0), (0, 74)], [(0, 148), (200, 64), (200, 200), (0, 200)]],
    poles: [(188, 24), (72, 54), (128, 84), (12, 110)],
    lamps: [Lamp { spread: 50, pole: 3, aim: 65 }, Lamp { spread: 40, pole: 0, aim: 243 }],
  },
  Draft {
    name: "Market Square",
    buildings: [
      [(0, 0), (84, 0), (60, 34), (0, 62)],
      [(140, 0), (200, 0), (200, 84), (164, 60)],
      [(200, 136), (200, 200), (110, 200), (146, 160)],
      [(0, 120), (40, 140), (58, 200), (0, 200)],
    ],
    poles: [(91, 5), (7, 81), (193, 85), (195, 131), (173, 143), (147, 153), (63, 195)],
    lamps: [
      Lamp { spread: 60, pole: 6, aim: 47 },
      Lamp { spread: 60, pole: 3, aim: 308 },
      Lamp { spread: 60, pole: 2, aim: 241 },
    ],
  },
  Draft {
    name: "The Cloisters",
    buildings: [
      [(56, 48), (152, 56), (144, 152), (48, 144)],
      [(0, 0), (200, 0), (200, 20), (0, 6)],
      [(0, 180), (200, 194), (200, 200), (0, 200)],
    ],
    poles: [
      (5, 11), (193, 27), (7, 41), (83, 45), (47, 95), (145, 159), (37, 177), (111, 181),
      (195, 187),
    ],
    lamps: [
      Lamp { spread: 70, pole: 1, aim: 202 },
      Lamp { spread: 60, pole: 6, aim: 350 },
      Lamp { spread: 50, pole: 0, aim: 103 },
      Lamp { spread: 50, pole: 8, aim: 282 },
    ],
  },
  Draft {
    name: "Observatory Hill",
    buildings: [
      [
        (141, 100), (133, 113), (120, 121), (104, 121), (91, 113), (83, 100), (83, 84), (91, 71),
        (104, 63), (120, 63), (133, 71), (141, 84),
      ],
      [(0, 0), (70, 0), (0, 76)],
      [(150, 0), (200, 0), (200, 44)],
      [(200, 140), (200, 200), (128, 200)],
      [(0, 130), (44, 150), (64, 200), (0, 200)],
    ],
    poles: [
      (103, 5), (75, 7), (185, 39), (5, 83), (133, 121), (97, 123), (9, 127), (41, 143), (59, 171),
      (69, 193),
    ],
    lamps: [
      Lamp { spread: 80, pole: 2, aim: 216 },
      Lamp { spread: 70, pole: 3, aim: 56 },
      Lamp { spread: 70, pole: 9, aim: 38 },
      Lamp { spread: 60, pole: 1, aim: 201 },
    ],
  },
  Draft {
    name: "Corn Exchange",
    buildings: [
      [(104, 82), (136, 140), (66, 136)],
      [(0, 0), (86, 0), (0, 150)],
      [(126, 0), (200, 0), (200, 150)],
      [(0, 186), (200, 194), (200, 200), (0, 200)],
    ],
    poles: [(91, 7), (147, 53), (51, 71), (7, 181), (31, 181), (143, 185), (195, 189)],
    lamps: [
      Lamp { spread: 60, pole: 0, aim: 143 },
      Lamp { spread: 50, pole: 3, aim: 30 },
      Lamp { spread: 50, pole: 6, aim: 287 },
    ],
  },
  Draft {
    name: "Crooked Lane",
    buildings: [
      [(0, 0), (200, 0), (200, 16), (70, 30), (0, 24)],
      [(0, 70), (110, 72), (118, 92), (0, 128)],
      [(200, 100), (200, 150), (92, 142)],
      [(0, 176), (120, 190), (130, 200), (0, 200)],
    ],
    poles: [
      (5, 41), (195, 71), (41, 121), (93, 135), (113, 149), (137, 151), (5, 169), (115, 183),
      (193, 193),
    ],
    lamps: [
      Lamp { spread: 50, pole: 6, aim: 80 },
      Lamp { spread: 50, pole: 1, aim: 264 },
      Lamp { spread: 30, pole: 0, aim: 86 },
      Lamp { spread: 30, pole: 8, aim: 265 },
    ],
  },
  Draft {
    name: "The Flatiron",
    buildings: [
      [(42, 62), (150, 44), (64, 150)],
      [(200, 58), (200, 200), (84, 200)],
      [(0, 0), (130, 0), (0, 24)],
    ],
    poles: [
      (179, 7), (89, 13), (195, 29), (7, 31), (151, 39), (5, 73), (177, 79), (161, 97), (123, 145),
      (35, 193),
    ],
    lamps: [
      Lamp { spread: 70, pole: 9, aim: 61 },
      Lamp { spread: 60, pole: 3, aim: 162 },
      Lamp { spread: 40, pole: 2, aim: 266 },
      Lamp { spread: 30, pole: 5, aim: 63 },
    ],
  },
  Draft {
    name: "Spice Wharf",
    buildings: [
      [(36, 44), (86, 44), (86, 150), (36, 150)],
      [(120, 62), (166, 62), (166, 160), (120, 160)],
      [(0, 0), (200, 0), (200, 26), (0, 10)],
    ],
    poles: [
      (5, 17), (111, 25), (193, 31), (145, 57), (91, 73), (5, 75), (171, 89), (143, 165), (7, 193),
      (91, 193), (171, 195),
    ],
    lamps: [
      Lamp { spread: 70, pole: 8, aim: 67 },
      Lamp { spread: 70, pole: 0, aim: 156 },
      Lamp { spread: 70, pole: 2, aim: 253 },
      Lamp { spread: 50, pole: 10, aim: 12 },
      Lamp { spread: 40, pole: 9, aim: 8 },
    ],
  },
  Draft {
    name: "Six Ways",
    buildings: [
      [(30, 0), (96, 0), (88, 60), (72, 62)],
      [(136, 0), (200, 0), (200, 40), (138, 72), (126, 62)],
      [(200, 84), (200, 160), (146, 122), (146, 106)],
      [(176, 200), (96, 200), (106, 146), (122, 144)],
      [(56, 200), (0, 200), (0, 150), (58, 126), (70, 138)],
      [(0, 108), (0, 26), (50, 82), (50, 92)],
    ],
    poles: [
      (129, 5), (103, 7), (7, 25), (43, 29), (189, 51), (147, 75), (57, 121), (121, 139), (5, 143),
      (157, 171), (185, 193),
    ],
    lamps: [
      Lamp { spread: 60, pole: 6, aim: 53 },
      Lamp { spread: 60, pole: 7, aim: 332 },
      Lamp { spread: 50, pole: 5, aim: 239 },
      Lamp { spread: 30, pole: 2, aim: 127 },
      Lamp { spread: 20, pole: 0, aim: 194 },
    ],
  },
  Draft {
    name: "Cathedral Close",
    buildings: [
      [(40, 86), (146, 86), (158, 94), (158, 110), (146, 118), (40, 118)],
      [(104, 56), (130, 56), (130, 86), (104, 86)],
      [(104, 118), (130, 118), (130, 148), (104, 148)],
      [(0, 0), (90, 0), (70, 30), (0, 40)],
      [(0, 164), (64, 170), (84, 200), (0, 200)],
      [(166, 0), (200, 0), (200, 40)],
      [(200, 164), (200, 200), (160, 200)],
    ],
    poles: [
      (163, 5), (41, 39), (123, 49), (195, 75), (137, 79), (75, 81), (35, 85), (5, 131), (125, 155),
      (5, 157), (193, 163), (155, 195),
    ],
    lamps: [
      Lamp { spread: 70, pole: 10, aim: 255 },
      Lamp { spread: 70, pole: 0, aim: 197 },
      Lamp { spread: 70, pole: 6, aim: 59 },
      Lamp { spread: 70, pole: 11, aim: 7 },
      Lamp { spread: 50, pole: 7, aim: 79 },
      Lamp { spread: 50, pole: 9, aim: 13 },
    ],
  },
  Draft {
    name: "The Gasworks",
    buildings: [
      [
        (90, 77), (83, 89), (71, 96), (57, 96), (45, 89), (38, 77), (38, 63), (45, 51), (57, 44),
        (71, 44), (83, 51), (90, 63),
      ],
      [
        (149, 124), (144, 134), (134, 139), (122, 139), (112, 134), (107, 124), (107, 112),
        (112, 102), (122, 97), (134, 97), (144, 102), (149, 112),
      ],
      [(0, 140), (50, 156), (70, 200), (0, 200)],
      [(200, 150), (200, 200), (150, 200)],
      [(120, 0), (200, 0), (200, 30), (130, 24)],
    ],
    poles: [
      (5, 5), (93, 5), (45, 7), (117, 7), (7, 39), (195, 101), (71, 103), (5, 111), (7, 137),
      (169, 173), (71, 191), (95, 195),
    ],
    lamps: [
      Lamp { spread: 70, pole: 5, aim: 294 },
      Lamp { spread: 70, pole: 9, aim: 352 },
      Lamp { spread: 70, pole: 0, aim: 152 },
      Lamp { spread: 60, pole: 7, aim: 108 },
      Lamp { spread: 50, pole: 11, aim: 344 },
      Lamp { spread: 30, pole: 10, aim: 62 },
    ],
  },
  Draft {
    name: "Old Town",
    buildings: [
      [(32, 34), (92, 28), (84, 84), (36, 96)],
      [(124, 32), (170, 40), (166, 92), (116, 80)],
      [(40, 128), (84, 118), (100, 168), (34, 170)],
      [(128, 118), (168, 126), (170, 166), (132, 168)],
    ],
    poles: [
      (195, 5), (7, 7), (97, 7), (147, 7), (63, 25), (25, 29), (31, 97), (167, 99), (193, 101),
      (5, 113), (67, 175), (5, 193), (195, 193), (45, 195),
    ],
    lamps: [
      Lamp { spread: 70, pole: 1, aim: 104 },
      Lamp { spread: 70, pole: 2, aim: 160 },
      Lamp { spread: 70, pole: 12, aim: 284 },
      Lamp { spread: 70, pole: 11, aim: 18 },
      Lamp { spread: 60, pole: 9, aim: 85 },
      Lamp { spread: 50, pole: 0, aim: 192 },
      Lamp { spread: 20, pole: 6, aim: 98 },
    ],
  },
]

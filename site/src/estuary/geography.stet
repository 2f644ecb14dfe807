// The Sturry estuary, which is invented, as a few rough strokes. Places and widths are in squares,
// and heights are in meters above chart datum.

pub type Stroke = List<(F64, F64)>

// The outlines of the land at high water. The two shores run on past the chart's edges.
pub const coasts: List<Stroke> = [
  // The north shore.
  [
    (-40, 40), (4, 48), (26, 55), (44, 44), (62, 26), (92, 15), (116, 24), (142, 13), (172, 20),
    (196, 26), (218, 33), (232, 29), (244, 16), (268, 14), (288, 23), (302, 10), (360, 2),
    (360, -60), (-40, -60),
  ],
  // The south shore.
  [
    (-40, 150), (6, 156), (28, 158), (44, 180), (76, 200), (112, 207), (142, 200), (172, 204),
    (198, 196), (220, 186), (232, 191), (248, 204), (284, 206), (310, 211), (360, 218), (360, 280),
    (-40, 280),
  ],
  // Heron Island.
  [
    (182, 72), (196, 60), (210, 66), (224, 65), (240, 63), (254, 76), (242, 87), (224, 91),
    (208, 83), (192, 86),
  ],
  // Long Holm.
  [
    (146, 159), (164, 147), (186, 141), (204, 137), (219, 143), (215, 152), (196, 156), (180, 166),
    (156, 167),
  ],
  // The Calf.
  [(104, 82), (112, 72), (126, 73), (131, 84), (118, 91)],
  // Eel Rock.
  [(92, 158), (100, 152), (108, 157), (101, 164)],
  // The Scutes.
  [(276, 58), (282, 52), (288, 57), (282, 64)],
  [(288, 73), (293, 68), (298, 74), (292, 79)],
  // Tern Rock.
  [(252, 164), (259, 157), (267, 163), (260, 170)],
]

// A bank or a channel, which draws the bed toward `height` for `width` to each side of its line.
pub data Feature { line: Stroke, width: F64, height: F64 }

pub const lane: Stroke = [(-20, 96), (34, 104), (104, 126), (176, 114), (236, 115), (340, 138)]
pub const lane_half_width = 5.0

// A later feature is laid over the earlier ones.
pub const features: List<Feature> = [
  // Curlew Flats.
  Feature { line: [(-10, 60), (36, 68), (70, 48), (120, 34), (160, 28)], width: 34, height: 1.5 },
  // Samphire Flats.
  Feature { line: [(-10, 140), (30, 148), (64, 180), (126, 196)], width: 34, height: 1.3 },
  // Middle Ground.
  Feature { line: [(96, 90), (130, 88), (184, 76)], width: 19, height: 0.9 },
  // Holm Spit.
  Feature { line: [(100, 157), (126, 155), (150, 159)], width: 13, height: 0.3 },
  // The two bars outside the mouth.
  Feature { line: [(254, 76), (278, 62), (294, 76)], width: 17, height: -0.9 },
  Feature { line: [(222, 146), (258, 160), (284, 166)], width: 16, height: -0.4 },
  // The creeks that drain the flats.
  Feature { line: [(100, 56), (90, 42), (76, 36)], width: 7, height: -1.5 },
  Feature { line: [(72, 160), (58, 164), (48, 158)], width: 7, height: -1.5 },
  // North Gut.
  Feature {
    line: [(56, 106), (78, 76), (106, 56), (146, 56), (184, 43), (220, 49), (256, 40), (300, 38)],
    width: 12,
    height: -7,
  },
  // The Swatchway.
  Feature {
    line: [
      (52, 116), (70, 152), (96, 177), (140, 181), (182, 182), (222, 169), (252, 186), (310, 192),
    ],
    width: 11,
    height: -6,
  },
  // The Wade, which dams the Swatchway until half tide.
  Feature { line: [(186, 160), (192, 198)], width: 19, height: 1.1 },
  // The main channel.
  Feature { line: lane, width: 24, height: -14 },
]

pub type Kind = land | flat | channel | end

// A minor name is left off a phone's chart until that's zoomed in.
pub data Name {
  key text: Text,
  kind: Kind,
  x: F64,
  y: F64,
  degrees: F64 = 0.0,
  is_minor: Bool = false,
}

pub const names: List<Name> = [
  Name { text: "River", kind: :end, x: 15, y: 90 },
  Name { text: "Sea", kind: :end, x: 307, y: 108 },
  Name { text: "Heron Island", kind: :land, x: 219, y: 75 },
  Name { text: "Long Holm", kind: :land, x: 184, y: 152, degrees: -14 },
  Name { text: "The Calf", kind: :land, x: 117, y: 82, is_minor: true },
  Name { text: "Beacon Ness", kind: :land, x: 219, y: 25 },
  Name { text: "Wade Point", kind: :land, x: 221, y: 201, is_minor: true },
  Name { text: "Eel Rock", kind: :flat, x: 100, y: 149, is_minor: true },
  Name { text: "The Scutes", kind: :flat, x: 291, y: 88, is_minor: true },
  Name { text: "Tern Rock", kind: :flat, x: 262, y: 177, is_minor: true },
  Name { text: "Curlew Flats", kind: :flat, x: 48, y: 64, degrees: -24, is_minor: true },
  Name { text: "Samphire Flats", kind: :flat, x: 22, y: 143, degrees: 14, is_minor: true },
  Name { text: "Middle Ground", kind: :flat, x: 160, y: 85, degrees: -10, is_minor: true },
  Name { text: "The Wade", kind: :flat, x: 189, y: 182 },
  Name { text: "North Gut", kind: :channel, x: 134, y: 52, degrees: -3 },
  Name { text: "The Swatchway", kind: :channel, x: 134, y: 179, degrees: 8 },
  Name { text: "Shipping lane", kind: :channel, x: 140, y: 121.2, degrees: -9.5 },
]

{
  "instructions": [
    {"name": "k0", "operation": "move", "register_bits": [6], "constant": {"kind": "unsigned", "min_bits": 1}},
    {"name": "k1", "operation": "move", "register_bits": [2], "constant": {"kind": "signed", "min_bits": 2}},
    {"name": "k2", "operation": "move", "register_bits": [2], "constant": {"kind": "signed", "min_bits": 2}},
    {"name": "k3", "operation": "move", "register_bits": [4], "constant": {"kind": "unsigned", "min_bits": 3}},
    {"name": "k4", "operation": "move", "register_bits": [6], "constant": {"kind": "unsigned", "min_bits": 1}},
    {"name": "k5", "operation": "move", "register_bits": [4], "constant": {"kind": "signed", "min_bits": 3}},
    {"name": "k6", "operation": "move", "register_bits": [2], "constant": {"kind": "unsigned", "min_bits": 3}},
    {"name": "k7", "operation": "move", "register_bits": [2], "constant": {"kind": "unsigned", "min_bits": 2}},
    {"name": "k8", "operation": "move", "register_bits": [4], "constant": {"kind": "relative", "min_bits": 3}},
    {"name": "k9", "operation": "move", "register_bits": [7], "constant": {"kind": "unsigned", "min_bits": 2}},
    {"name": "k10", "operation": "move", "register_bits": [3], "constant": {"kind": "relative", "min_bits": 3}},
    {"name": "k11", "operation": "move", "register_bits": [4], "constant": {"kind": "signed", "min_bits": 2}},
    {"name": "k12", "operation": "move", "register_bits": [4], "constant": {"kind": "unsigned", "min_bits": 1}},
    {"name": "k13", "operation": "move", "register_bits": [5], "constant": {"kind": "relative", "min_bits": 1}},
    {"name": "k14", "operation": "move", "register_bits": [6], "constant": {"kind": "unsigned", "min_bits": 3}},
    {"name": "k15", "operation": "move", "register_bits": [7], "constant": {"kind": "signed", "min_bits": 3}},
    {"name": "k16", "operation": "move", "register_bits": [5], "constant": {"kind": "unsigned", "min_bits": 1}},
    {"name": "k17", "operation": "move", "register_bits": [7], "constant": {"kind": "unsigned", "min_bits": 3}},
    {"name": "k18", "operation": "move", "register_bits": [7], "constant": {"kind": "relative", "min_bits": 1}},
    {"name": "k19", "operation": "move", "register_bits": [8], "constant": {"kind": "signed", "min_bits": 2}},
    {"name": "k20", "operation": "move", "register_bits": [5], "constant": {"kind": "unsigned", "min_bits": 3}},
    {"name": "k21", "operation": "move", "register_bits": [4], "constant": {"kind": "unsigned", "min_bits": 1}},
    {"name": "k22", "operation": "move", "register_bits": [5], "constant": {"kind": "signed", "min_bits": 2}},
    {"name": "k23", "operation": "move", "register_bits": [8], "constant": {"kind": "unsigned", "min_bits": 3}},
    {"name": "k24", "operation": "move", "register_bits": [7], "constant": {"kind": "signed", "min_bits": 2}},
    {"name": "k25", "operation": "move", "register_bits": [8], "constant": {"kind": "signed", "min_bits": 2}},
    {"name": "k26", "operation": "move", "register_bits": [3], "constant": {"kind": "signed", "min_bits": 2}},
    {"name": "k27", "operation": "move", "register_bits": [3], "constant": {"kind": "unsigned", "min_bits": 1}},
    {"name": "k28", "operation": "move", "register_bits": [4], "constant": {"kind": "signed", "min_bits": 1}},
    {"name": "k29", "operation": "move", "register_bits": [4], "constant": {"kind": "relative", "min_bits": 1}},
    {"name": "k30", "operation": "move", "register_bits": [6], "constant": {"kind": "relative", "min_bits": 2}},
    {"name": "k31", "operation": "move", "register_bits": [5], "constant": {"kind": "unsigned", "min_bits": 2}},
    {"name": "halt", "operation": "halt"}
  ],
  "pins": [{"name": "halt", "layout": "1111 1111 1111 1111"}],
  "samples": [
    {"name": "s0", "weight": 5, "program": [
      {"label": "L0", "op": "k22", "args": ["r0", "L95"]},
      {"label": "L1", "op": "k29", "args": ["r0", "L8"]},
      {"label": "L2", "op": "k4", "args": ["r0", "L93"]},
      {"label": "L3", "op": "k3", "args": ["r0", "L43"]},
      {"label": "L4", "op": "k26", "args": ["r0", "L41"]},
      {"label": "L5", "op": "k11", "args": ["r0", "L98"]},
      {"label": "L6", "op": "k11", "args": ["r0", "L94"]},
      {"label": "L7", "op": "k26", "args": ["r0", "L43"]},
      {"label": "L8", "op": "k30", "args": ["r0", "L46"]},
      {"label": "L9", "op": "k17", "args": ["r0", "L0"]},
      {"label": "L10", "op": "k16", "args": ["r0", "L65"]},
      {"label": "L11", "op": "k3", "args": ["r0", "L20"]},
      {"label": "L12", "op": "k17", "args": ["r0", "L15"]},
      {"label": "L13", "op": "k16", "args": ["r0", "L10"]},
      {"label": "L14", "op": "k29", "args": ["r0", "L97"]},
      {"label": "L15", "op": "k9", "args": ["r0", "L32"]},
      {"label": "L16", "op": "k9", "args": ["r0", "L59"]},
      {"label": "L17", "op": "k11", "args": ["r0", "L83"]},
      {"label": "L18", "op": "k23", "args": ["r0", "L94"]},
      {"label": "L19", "op": "k24", "args": ["r0", "L18"]},
      {"label": "L20", "op": "k7", "args": ["r0", "L59"]},
      {"label": "L21", "op": "k20", "args": ["r0", "L76"]},
      {"label": "L22", "op": "k11", "args": ["r0", "L16"]},
      {"label": "L23", "op": "k17", "args": ["r0", "L95"]},
      {"label": "L24", "op": "k28", "args": ["r0", "L90"]},
      {"label": "L25", "op": "k29", "args": ["r0", "L2"]},
      {"label": "L26", "op": "k26", "args": ["r0", "L59"]},
      {"label": "L27", "op": "k31", "args": ["r0", "L80"]},
      {"label": "L28", "op": "k25", "args": ["r0", "L21"]},
      {"label": "L29", "op": "k9", "args": ["r0", "L9"]},
      {"label": "L30", "op": "k25", "args": ["r0", "L51"]},
      {"label": "L31", "op": "k19", "args": ["r0", "L21"]},
      {"label": "L32", "op": "k29", "args": ["r0", "L59"]},
      {"label": "L33", "op": "k13", "args": ["r0", "L52"]},
      {"label": "L34", "op": "k19", "args": ["r0", "L56"]},
      {"label": "L35", "op": "k17", "args": ["r0", "L96"]},
      {"label": "L36", "op": "k7", "args": ["r0", "L85"]},
      {"label": "L37", "op": "k15", "args": ["r0", "L19"]},
      {"label": "L38", "op": "k19", "args": ["r0", "L85"]},
      {"label": "L39", "op": "k7", "args": ["r0", "L35"]},
      {"label": "L40", "op": "k0", "args": ["r0", "L15"]},
      {"label": "L41", "op": "k28", "args": ["r0", "L62"]},
      {"label": "L42", "op": "k31", "args": ["r0", "L68"]},
      {"label": "L43", "op": "k19", "args": ["r0", "L31"]},
      {"label": "L44", "op": "k22", "args": ["r0", "L13"]},
      {"label": "L45", "op": "k21", "args": ["r0", "L43"]},
      {"label": "L46", "op": "k19", "args": ["r0", "L96"]},
      {"label": "L47", "op": "k22", "args": ["r0", "L87"]},
      {"label": "L48", "op": "k2", "args": ["r0", "L41"]},
      {"label": "L49", "op": "k19", "args": ["r0", "L21"]},
      {"label": "L50", "op": "k24", "args": ["r0", "L64"]},
      {"label": "L51", "op": "k29", "args": ["r0", "L4"]},
      {"label": "L52", "op": "k0", "args": ["r0", "L8"]},
      {"label": "L53", "op": "k6", "args": ["r0", "L73"]},
      {"label": "L54", "op": "k25", "args": ["r0", "L12"]},
      {"label": "L55", "op": "k16", "args": ["r0", "L55"]},
      {"label": "L56", "op": "k2", "args": ["r0", "L21"]},
      {"label": "L57", "op": "k28", "args": ["r0", "L50"]},
      {"label": "L58", "op": "k6", "args": ["r0", "L81"]},
      {"label": "L59", "op": "k29", "args": ["r0", "L82"]},
      {"label": "L60", "op": "k19", "args": ["r0", "L95"]},
      {"label": "L61", "op": "k11", "args": ["r0", "L5"]},
      {"label": "L62", "op": "k15", "args": ["r0", "L67"]},
      {"label": "L63", "op": "k26", "args": ["r0", "L44"]},
      {"label": "L64", "op": "k13", "args": ["r0", "L40"]},
      {"label": "L65", "op": "k7", "args": ["r0", "L99"]},
      {"label": "L66", "op": "k29", "args": ["r0", "L48"]},
      {"label": "L67", "op": "k11", "args": ["r0", "L28"]},
      {"label": "L68", "op": "k12", "args": ["r0", "L9"]},
      {"label": "L69", "op": "k14", "args": ["r0", "L6"]},
      {"label": "L70", "op": "k1", "args": ["r0", "L33"]},
      {"label": "L71", "op": "k22", "args": ["r0", "L29"]},
      {"label": "L72", "op": "k20", "args": ["r0", "L65"]},
      {"label": "L73", "op": "k19", "args": ["r0", "L47"]},
      {"label": "L74", "op": "k28", "args": ["r0", "L21"]},
      {"label": "L75", "op": "k19", "args": ["r0", "L74"]},
      {"label": "L76", "op": "k29", "args": ["r0", "L34"]},
      {"label": "L77", "op": "k20", "args": ["r0", "L45"]},
      {"label": "L78", "op": "k29", "args": ["r0", "L30"]},
      {"label": "L79", "op": "k5", "args": ["r0", "L7"]},
      {"label": "L80", "op": "k9", "args": ["r0", "L29"]},
      {"label": "L81", "op": "k22", "args": ["r0", "L47"]},
      {"label": "L82", "op": "k30", "args": ["r0", "L53"]},
      {"label": "L83", "op": "k7", "args": ["r0", "L86"]},
      {"label": "L84", "op": "k13", "args": ["r0", "L71"]},
      {"label": "L85", "op": "k30", "args": ["r0", "L21"]},
      {"label": "L86", "op": "k16", "args": ["r0", "L85"]},
      {"label": "L87", "op": "k8", "args": ["r0", "L8"]},
      {"label": "L88", "op": "k31", "args": ["r0", "L20"]},
      {"label": "L89", "op": "k17", "args": ["r0", "L75"]},
      {"label": "L90", "op": "k21", "args": ["r0", "L71"]},
      {"label": "L91", "op": "k9", "args": ["r0", "L32"]},
      {"label": "L92", "op": "k24", "args": ["r0", "L15"]},
      {"label": "L93", "op": "k23", "args": ["r0", "L62"]},
      {"label": "L94", "op": "k28", "args": ["r0", "L87"]},
      {"label": "L95", "op": "k17", "args": ["r0", "L65"]},
      {"label": "L96", "op": "k5", "args": ["r0", "L96"]},
      {"label": "L97", "op": "k7", "args": ["r0", "L51"]},
      {"label": "L98", "op": "k13", "args": ["r0", "L74"]},
      {"label": "L99", "op": "k7", "args": ["r0", "L22"]},
      {"op": "halt"}
    ]},
    {"name": "s1", "weight": 5, "program": [
      {"label": "L0", "op": "k4", "args": ["r0", "L45"]},
      {"label": "L1", "op": "k19", "args": ["r0", "L0"]},
      {"label": "L2", "op": "k1", "args": ["r0", "L90"]},
      {"label": "L3", "op": "k1", "args": ["r0", "L93"]},
      {"label": "L4", "op": "k19", "args": ["r0", "L35"]},
      {"label": "L5", "op": "k16", "args": ["r0", "L7"]},
      {"label": "L6", "op": "k13", "args": ["r0", "L61"]},
      {"label": "L7", "op": "k11", "args": ["r0", "L19"]},
      {"label": "L8", "op": "k13", "args": ["r0", "L79"]},
      {"label": "L9", "op": "k9", "args": ["r0", "L66"]},
      {"label": "L10", "op": "k9", "args": ["r0", "L51"]},
      {"label": "L11", "op": "k16", "args": ["r0", "L40"]},
      {"label": "L12", "op": "k18", "args": ["r0", "L26"]},
      {"label": "L13", "op": "k20", "args": ["r0", "L9"]},
      {"label": "L14", "op": "k25", "args": ["r0", "L38"]},
      {"label": "L15", "op": "k6", "args": ["r0", "L14"]},
      {"label": "L16", "op": "k4", "args": ["r0", "L38"]},
      {"label": "L17", "op": "k9", "args": ["r0", "L61"]},
      {"label": "L18", "op": "k31", "args": ["r0", "L1"]},
      {"label": "L19", "op": "k2", "args": ["r0", "L45"]},
      {"label": "L20", "op": "k17", "args": ["r0", "L50"]},
      {"label": "L21", "op": "k5", "args": ["r0", "L99"]},
      {"label": "L22", "op": "k1", "args": ["r0", "L26"]},
      {"label": "L23", "op": "k7", "args": ["r0", "L69"]},
      {"label": "L24", "op": "k1", "args": ["r0", "L54"]},
      {"label": "L25", "op": "k28", "args": ["r0", "L52"]},
      {"label": "L26", "op": "k7", "args": ["r0", "L14"]},
      {"label": "L27", "op": "k5", "args": ["r0", "L82"]},
      {"label": "L28", "op": "k31", "args": ["r0", "L85"]},
      {"label": "L29", "op": "k22", "args": ["r0", "L88"]},
      {"label": "L30", "op": "k14", "args": ["r0", "L0"]},
      {"label": "L31", "op": "k5", "args": ["r0", "L59"]},
      {"label": "L32", "op": "k17", "args": ["r0", "L54"]},
      {"label": "L33", "op": "k11", "args": ["r0", "L55"]},
      {"label": "L34", "op": "k14", "args": ["r0", "L54"]},
      {"label": "L35", "op": "k12", "args": ["r0", "L17"]},
      {"label": "L36", "op": "k14", "args": ["r0", "L6"]},
      {"label": "L37", "op": "k7", "args": ["r0", "L52"]},
      {"label": "L38", "op": "k9", "args": ["r0", "L86"]},
      {"label": "L39", "op": "k13", "args": ["r0", "L99"]},
      {"label": "L40", "op": "k15", "args": ["r0", "L96"]},
      {"label": "L41", "op": "k31", "args": ["r0", "L88"]},
      {"label": "L42", "op": "k21", "args": ["r0", "L15"]},
      {"label": "L43", "op": "k30", "args": ["r0", "L0"]},
      {"label": "L44", "op": "k6", "args": ["r0", "L46"]},
      {"label": "L45", "op": "k4", "args": ["r0", "L83"]},
      {"label": "L46", "op": "k25", "args": ["r0", "L42"]},
      {"label": "L47", "op": "k26", "args": ["r0", "L48"]},
      {"label": "L48", "op": "k21", "args": ["r0", "L96"]},
      {"label": "L49", "op": "k15", "args": ["r0", "L6"]},
      {"label": "L50", "op": "k2", "args": ["r0", "L45"]},
      {"label": "L51", "op": "k27", "args": ["r0", "L45"]},
      {"label": "L52", "op": "k16", "args": ["r0", "L13"]},
      {"label": "L53", "op": "k25", "args": ["r0", "L60"]},
      {"label": "L54", "op": "k26", "args": ["r0", "L65"]},
      {"label": "L55", "op": "k18", "args": ["r0", "L26"]},
      {"label": "L56", "op": "k3", "args": ["r0", "L44"]},
      {"label": "L57", "op": "k22", "args": ["r0", "L80"]},
      {"label": "L58", "op": "k19", "args": ["r0", "L30"]},
      {"label": "L59", "op": "k26", "args": ["r0", "L49"]},
      {"label": "L60", "op": "k22", "args": ["r0", "L90"]},
      {"label": "L61", "op": "k20", "args": ["r0", "L86"]},
      {"label": "L62", "op": "k31", "args": ["r0", "L97"]},
      {"label": "L63", "op": "k13", "args": ["r0", "L51"]},
      {"label": "L64", "op": "k16", "args": ["r0", "L20"]},
      {"label": "L65", "op": "k14", "args": ["r0", "L20"]},
      {"label": "L66", "op": "k6", "args": ["r0", "L86"]},
      {"label": "L67", "op": "k22", "args": ["r0", "L28"]},
      {"label": "L68", "op": "k11", "args": ["r0", "L17"]},
      {"label": "L69", "op": "k18", "args": ["r0", "L22"]},
      {"label": "L70", "op": "k9", "args": ["r0", "L78"]},
      {"label": "L71", "op": "k24", "args": ["r0", "L2"]},
      {"label": "L72", "op": "k29", "args": ["r0", "L87"]},
      {"label": "L73", "op": "k31", "args": ["r0", "L82"]},
      {"label": "L74", "op": "k17", "args": ["r0", "L42"]},
      {"label": "L75", "op": "k21", "args": ["r0", "L95"]},
      {"label": "L76", "op": "k23", "args": ["r0", "L37"]},
      {"label": "L77", "op": "k18", "args": ["r0", "L99"]},
      {"label": "L78", "op": "k25", "args": ["r0", "L70"]},
      {"label": "L79", "op": "k11", "args": ["r0", "L13"]},
      {"label": "L80", "op": "k14", "args": ["r0", "L60"]},
      {"label": "L81", "op": "k28", "args": ["r0", "L67"]},
      {"label": "L82", "op": "k24", "args": ["r0", "L34"]},
      {"label": "L83", "op": "k24", "args": ["r0", "L33"]},
      {"label": "L84", "op": "k23", "args": ["r0", "L20"]},
      {"label": "L85", "op": "k5", "args": ["r0", "L95"]},
      {"label": "L86", "op": "k11", "args": ["r0", "L3"]},
      {"label": "L87", "op": "k8", "args": ["r0", "L76"]},
      {"label": "L88", "op": "k0", "args": ["r0", "L55"]},
      {"label": "L89", "op": "k14", "args": ["r0", "L78"]},
      {"label": "L90", "op": "k31", "args": ["r0", "L31"]},
      {"label": "L91", "op": "k3", "args": ["r0", "L65"]},
      {"label": "L92", "op": "k18", "args": ["r0", "L76"]},
      {"label": "L93", "op": "k21", "args": ["r0", "L82"]},
      {"label": "L94", "op": "k4", "args": ["r0", "L29"]},
      {"label": "L95", "op": "k16", "args": ["r0", "L0"]},
      {"label": "L96", "op": "k14", "args": ["r0", "L45"]},
      {"label": "L97", "op": "k27", "args": ["r0", "L54"]},
      {"label": "L98", "op": "k27", "args": ["r0", "L39"]},
      {"label": "L99", "op": "k21", "args": ["r0", "L63"]},
      {"op": "halt"}
    ]},
    {"name": "stop", "program": [
      {"op": "halt"}
    ]}
  ]
}

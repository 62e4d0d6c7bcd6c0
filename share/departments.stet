// The departments of metropolitan France, each placed at its prefecture.

pub data Department { code: Text, name: Text, latitude: F64, longitude: F64 }

pub type Code = Text where exists(it), "Choose a department from the list."

pub fn exists(code: Str) -> Bool { all.any(department => department.code == code) }

pub fn with_code(code: Code) -> Department {
  all.first_where(department => department.code == code) else panic("every Code is listed")
}

const km_per_degree = 111.2
const radians_per_degree = 0.017453

// As the crow flies, to the nearest 10 km. At that precision, France can be treated as flat.
pub fn km_between(one: Code, other: Code) -> Int {
  (start, end) = (with_code(one), with_code(other))
  middle_latitude = (start.latitude + end.latitude) / 2.0
  north = end.latitude - start.latitude
  east = (end.longitude - start.longitude) * (middle_latitude * radians_per_degree).cos()
  km = (north * north + east * east).sqrt() * km_per_degree
  ((km / 10.0).round().to_int() else panic("every distance is finite")) * 10
}

expect km_between("79", "79") == 0
expect km_between("79", "86") == 70                                     // Niort to Poitiers
expect km_between("75", "13") == 660 and km_between("13", "75") == 660  // Paris to Marseille
expect Set.of(all.map(department => department.code)).size == 96

fn Department.new(code: Str, name: Str, latitude: F64, longitude: F64) -> Department {
  Department { code, name, latitude, longitude }
}

pub const all: List<Department> = [
  Department("01", "Ain", 46.21, 5.23),
  Department("02", "Aisne", 49.56, 3.62),
  Department("03", "Allier", 46.57, 3.33),
  Department("04", "Alpes-de-Haute-Provence", 44.09, 6.24),
  Department("05", "Hautes-Alpes", 44.56, 6.08),
  Department("06", "Alpes-Maritimes", 43.70, 7.27),
  Department("07", "Ardèche", 44.74, 4.60),
  Department("08", "Ardennes", 49.77, 4.72),
  Department("09", "Ariège", 42.97, 1.61),
  Department("10", "Aube", 48.30, 4.08),
  Department("11", "Aude", 43.21, 2.35),
  Department("12", "Aveyron", 44.35, 2.57),
  Department("13", "Bouches-du-Rhône", 43.30, 5.37),
  Department("14", "Calvados", 49.18, -0.37),
  Department("15", "Cantal", 44.93, 2.44),
  Department("16", "Charente", 45.65, 0.16),
  Department("17", "Charente-Maritime", 46.16, -1.15),
  Department("18", "Cher", 47.08, 2.40),
  Department("19", "Corrèze", 45.27, 1.77),
  Department("2A", "Corse-du-Sud", 41.93, 8.74),
  Department("2B", "Haute-Corse", 42.70, 9.45),
  Department("21", "Côte-d'Or", 47.32, 5.04),
  Department("22", "Côtes-d'Armor", 48.51, -2.77),
  Department("23", "Creuse", 46.17, 1.87),
  Department("24", "Dordogne", 45.18, 0.72),
  Department("25", "Doubs", 47.24, 6.02),
  Department("26", "Drôme", 44.93, 4.89),
  Department("27", "Eure", 49.02, 1.15),
  Department("28", "Eure-et-Loir", 48.45, 1.49),
  Department("29", "Finistère", 48.00, -4.10),
  Department("30", "Gard", 43.84, 4.36),
  Department("31", "Haute-Garonne", 43.60, 1.44),
  Department("32", "Gers", 43.65, 0.59),
  Department("33", "Gironde", 44.84, -0.58),
  Department("34", "Hérault", 43.61, 3.88),
  Department("35", "Ille-et-Vilaine", 48.11, -1.68),
  Department("36", "Indre", 46.81, 1.69),
  Department("37", "Indre-et-Loire", 47.39, 0.69),
  Department("38", "Isère", 45.19, 5.72),
  Department("39", "Jura", 46.67, 5.55),
  Department("40", "Landes", 43.89, -0.50),
  Department("41", "Loir-et-Cher", 47.59, 1.33),
  Department("42", "Loire", 45.43, 4.39),
  Department("43", "Haute-Loire", 45.04, 3.89),
  Department("44", "Loire-Atlantique", 47.22, -1.55),
  Department("45", "Loiret", 47.90, 1.91),
  Department("46", "Lot", 44.45, 1.44),
  Department("47", "Lot-et-Garonne", 44.20, 0.62),
  Department("48", "Lozère", 44.52, 3.50),
  Department("49", "Maine-et-Loire", 47.47, -0.55),
  Department("50", "Manche", 49.12, -1.09),
  Department("51", "Marne", 48.96, 4.36),
  Department("52", "Haute-Marne", 48.11, 5.14),
  Department("53", "Mayenne", 48.07, -0.77),
  Department("54", "Meurthe-et-Moselle", 48.69, 6.18),
  Department("55", "Meuse", 48.77, 5.16),
  Department("56", "Morbihan", 47.66, -2.76),
  Department("57", "Moselle", 49.12, 6.18),
  Department("58", "Nièvre", 46.99, 3.16),
  Department("59", "Nord", 50.63, 3.06),
  Department("60", "Oise", 49.43, 2.08),
  Department("61", "Orne", 48.43, 0.09),
  Department("62", "Pas-de-Calais", 50.29, 2.78),
  Department("63", "Puy-de-Dôme", 45.78, 3.09),
  Department("64", "Pyrénées-Atlantiques", 43.30, -0.37),
  Department("65", "Hautes-Pyrénées", 43.23, 0.07),
  Department("66", "Pyrénées-Orientales", 42.70, 2.90),
  Department("67", "Bas-Rhin", 48.57, 7.75),
  Department("68", "Haut-Rhin", 48.08, 7.36),
  Department("69", "Rhône", 45.76, 4.84),
  Department("70", "Haute-Saône", 47.62, 6.16),
  Department("71", "Saône-et-Loire", 46.31, 4.83),
  Department("72", "Sarthe", 48.00, 0.20),
  Department("73", "Savoie", 45.57, 5.92),
  Department("74", "Haute-Savoie", 45.90, 6.13),
  Department("75", "Paris", 48.86, 2.35),
  Department("76", "Seine-Maritime", 49.44, 1.10),
  Department("77", "Seine-et-Marne", 48.54, 2.66),
  Department("78", "Yvelines", 48.80, 2.13),
  Department("79", "Deux-Sèvres", 46.33, -0.46),
  Department("80", "Somme", 49.89, 2.30),
  Department("81", "Tarn", 43.93, 2.15),
  Department("82", "Tarn-et-Garonne", 44.02, 1.36),
  Department("83", "Var", 43.12, 5.93),
  Department("84", "Vaucluse", 43.95, 4.81),
  Department("85", "Vendée", 46.67, -1.43),
  Department("86", "Vienne", 46.58, 0.34),
  Department("87", "Haute-Vienne", 45.83, 1.26),
  Department("88", "Vosges", 48.17, 6.45),
  Department("89", "Yonne", 47.80, 3.57),
  Department("90", "Territoire de Belfort", 47.64, 6.86),
  Department("91", "Essonne", 48.63, 2.44),
  Department("92", "Hauts-de-Seine", 48.89, 2.21),
  Department("93", "Seine-Saint-Denis", 48.91, 2.44),
  Department("94", "Val-de-Marne", 48.79, 2.46),
  Department("95", "Val-d'Oise", 49.04, 2.06),
]

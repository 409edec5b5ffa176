// The made-up people and cases of Wrenfield County.
import ./cases { Case, CaseNumber }
import ./lawyers { Lawyer }

pub const prosecutors: List<Lawyer> = Lawyer.all.filter(lawyer => lawyer.side() == :prosecution)
pub const defenders: List<Lawyer> = Lawyer.all.filter(lawyer => lawyer.side() == :defense)

// The first day's call. Ferreira and Szabo are close to the end of their allowances.
pub const first_call: List<(CaseNumber, Case)> = [
  (412, case("Nora", "Hartley", "Receiving stolen goods", :adeyemi, :pike, 120, 47)),
  (415, case("Tomas", "Ferreira", "Burglary", :brandt, :quill, 90, 78)),
  (420, case("Imogen", "Voss", "Forgery", :castillo, :mehta, 180, 64)),
  (433, case("Caleb", "Okonkwo", "Reckless driving", :dunmore, :nakamura, 120, 85)),
  (438, case("Ruth", "Marchetti", "Embezzlement", :adeyemi, :lindqvist, 180, 31)),
  (441, case("Denis", "Szabo", "Assault", :castillo, :oyelaran, 90, 69)),
]

fn case(
  first_name: Str,
  surname: Str,
  charge: Str,
  prosecutor: Lawyer,
  defender: Lawyer,
  allowance: u16,
  used: u32,
) -> Case {
  Case { first_name, surname, charge, prosecutor, defender, allowance, used }
}

// Each charge comes with its allowance in days.
pub const charges: List<(Text, u16)> = [
  ("Assault", 90), ("Burglary", 90), ("Robbery", 90), ("Arson", 90),
  ("Theft", 120), ("Trespass", 120), ("Reckless driving", 120), ("Criminal mischief", 120),
  ("Forgery", 180), ("Fraud", 180), ("Perjury", 180),
]

pub const first_names = names_in("""
  Ada Amos Bea Carl Dara Edwin Elsa Farid Greta Hugo Ines Jonas Kira Leon Mina Noel Opal Pavel
  Rosa Silas Tess Umar Vera Wade Yara Zeke
  """)

pub const surnames = names_in("""
  Abbott Acosta Ahn Alcott Amari Archer Ashby Baird Banerjee Barlow Beck Bellamy Bianchi Blythe
  Boateng Bowen Briggs Cabrera Calloway Carver Chandra Chen Cobb Conroy Crane Cruz Dalton Darby
  Delgado Demir Diallo Dorsey Doyle Dubois Eastman Eckert Ellery Engel Farrow Faulk Finch Fischer
  Fontaine Frost Gaines Galvan Garner Goodwin Gorski Greer Gupta Haddad Hale Harlow Hayes Holt
  Horvat Huang Ibarra Ingram Irwin Ito Jansen Jarvis Joshi Judd Kaplan Keane Khalil Kimura Knox
  Kovac Lacey Lang Larkin Leone Lomax Lowry Lund Maddox Malik Marsh Mensah Mercer Molina Moreau
  Nash Navarro Nguyen Nolan Novak Oakes Odell Olsen Ortega Osei Padilla Park Patel Penn Petrov
  Pryor Quinn Rahman Ramsey Reyes Rhodes Rossi Rowe Rudd Salazar Sato Sayer Shaw Silva Sloan Soto
  Stroud Sutton Tanaka Tate Thorne Toomey Tran Tull Underhill Upton Usher Valdez Vance Varga Vega
  Wagner Walsh Webb Whitlock Wilde Wolfe Wynn Yates Yilmaz York Young Zamora Zeller Zhou
  """)

fn names_in(text: Str) -> List<Text> {
  var names = List<Text>()
  for name in text.words() { names.push(name) }
  names
}

// Equipment that many firms own, which a coordinator can start the list with.
import ../share/category { Category }
import ./rows { Name }

pub const common_types: List<(Category, Name)> = [
  (:moving, "Ayrton Perseo Profile"),
  (:moving, "Claypaky Sharpy"),
  (:moving, "Martin MAC Aura XB"),
  (:moving, "Martin MAC Viper Profile"),
  (:moving, "Robe MegaPointe"),
  (:moving, "Robe Spiider"),
  (:led, "Astera Titan Tube"),
  (:led, "Chroma-Q Color Force II 72"),
  (:led, "ETC Source Four LED Lustr"),
  (:led, "GLP JDC1 Strobe"),
  (:conventional, "Fresnel (2 kW)"),
  (:conventional, "ETC Source Four 750 W"),
  (:conventional, "PAR 64"),
  (:followspot, "Robert Juliat Cyrano"),
  (:control, "ETC Eos Ion Xe"),
  (:control, "grandMA3 light"),
  (:power, "Dimmer rack (24-way)"),
  (:rigging, "Chain hoist (1 t)"),
  (:rigging, "Box truss (3 m)"),
  (:effects, "MDG ATMe hazer"),
]

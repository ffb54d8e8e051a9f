// What each member is working toward, and what she does with each of her pots.
import ./stalls { Stall }
import ./women { Woman }

// Something that stands in her yard once she has bought it.
pub type Asset =
  | sewing_machine
  | awning
  | drying_rack
  | saplings
  | vats
  | building
  | oven
  | freezer
  | pirogue
  | mill
  | motorbike
  | benches
  | solar_panel
  | books
  | well
  | cart
  | loom

// What's said of a woman who has paid for all three of her steps.
pub const got_there = "She has got there, and keeps up all that she has built."

// `deed` finishes a sentence that begins with her name.
pub data Purchase { deed: Text, asset: Asset?, sellers: List<Stall> }

pub table ambition(woman: Woman) -> Str {
  :aminata   => "She means to run a tailoring school under her own name."
  :fatoumata => "She means to sell mangoes all year, from her own orchard."
  :kadiatou  => "She means to have her bazin worn at every wedding in Bamako."
  :oumou     => "She means to bring her own fish up the river from Mopti."
  :mariam    => "She means to found a shea cooperative with the women of her village."
  :djeneba   => "She means to open a restaurant that people cross the river for."
  :awa       => "She means to put solar power on every roof in her street."
  :rokia     => "She means to farm land that has her name on the deed."
  :bintou    => "She means to show her water jars at the National Museum."
  :assitan   => "She means to see her own label in every shop in the city."
  :salimata  => "She means to qualify as a midwife, and open a clinic."
  :nana      => "She means to hand her grandmother's patterns on to twenty pupils."
}

fn buy(deed: Str, asset: Asset, first: Stall, second: Stall, third: Stall) -> Purchase {
  Purchase { deed, asset, sellers: [first, second, third] }
}

// What her first three pots are for.
pub fn steps(woman: Woman) -> List<Purchase> {
  match woman {
    :aminata => [
      buy("buys a sewing machine", :sewing_machine, :machines, :carpenter, :weaver),
      buy("buys a machine for her first apprentice", :sewing_machine, :machines, :beads, :mechanic),
      buy("opens her tailoring school", :building, :mason, :carpenter, :books),
    ]
    :fatoumata => [
      buy("puts up a second awning", :awning, :canvas, :smith, :nets),
      buy("builds racks for drying mangoes", :drying_rack, :carpenter, :nets, :baskets),
      buy("plants her orchard", :saplings, :nursery, :smith, :melons),
    ]
    :kadiatou => [
      buy("sets up three indigo vats", :vats, :indigo, :tinsmith, :charcoal),
      buy("strings up lines for a wedding's worth of cloth", :drying_rack, :weaver, :nets, :salt),
      buy("builds her own dye house", :building, :mason, :indigo, :henna),
    ]
    :oumou => [
      buy("builds a smoking oven", :oven, :mason, :salt, :baskets),
      buy("buys a freezer for fresh capitaine", :freezer, :electrician, :machines, :onions),
      buy("launches her own pirogue", :pirogue, :boats, :nets, :carpenter),
    ]
    :mariam => [
      buy("buys a mill for her shea nuts", :mill, :mechanic, :calabashes, :millet),
      buy("buys kettles for making soap", :vats, :tinsmith, :charcoal, :henna),
      buy("builds the cooperative's storehouse", :building, :mason, :baskets, :kola),
    ]
    :djeneba => [
      buy("sets out benches for her customers", :benches, :boats, :tomatoes, :onions),
      buy("builds a clay oven", :oven, :bread, :rice, :groundnuts),
      buy("opens her restaurant", :building, :mason, :tea, :rice),
    ]
    :awa => [
      buy("buys a solar panel", :solar_panel, :electrician, :books, :smith),
      buy("enrolls in an electrician's course", :books, :books, :electrician, :sandals),
      buy("buys a motorbike to reach her customers' roofs", :motorbike, :mechanic, :tinsmith, :tea),
    ]
    :rokia => [
      buy("has a well dug", :well, :nursery, :mason, :sandals),
      buy("buys a cart for her harvest", :cart, :smith, :boats, :millet),
      buy("signs for her land, and plants it", :saplings, :nursery, :kola, :oranges),
    ]
    :bintou => [
      buy("builds a kiln", :oven, :charcoal, :bread, :rice),
      buy("buys a mill to grind her clay", :mill, :machines, :calabashes, :beads),
      buy("carts her jars to the museum", :cart, :carpenter, :canvas, :baskets),
    ]
    :assitan => [
      buy("buys a freezer", :freezer, :machines, :sugar, :oranges),
      buy(
        "buys a solar panel, to beat the power cuts",
        :solar_panel,
        :electrician,
        :smith,
        :melons,
      ),
      buy("buys a motorbike for deliveries", :motorbike, :mechanic, :sugar, :books),
    ]
    :salimata => [
      buy("pays for a year at midwifery school", :books, :books, :kola, :melons),
      buy("buys a motorbike for night calls", :motorbike, :mechanic, :sandals, :tea),
      buy("opens her clinic", :building, :mason, :canvas, :tinsmith),
    ]
    :nana => [
      buy("has a loom built", :loom, :carpenter, :weaver, :henna),
      buy("sets out vats of river mud", :vats, :calabashes, :boats, :nursery),
      buy("seats her first class of pupils", :benches, :carpenter, :bread, :indigo),
    ]
  }
}

// Once she has got there, her pots keep up what she has built.
pub fn purchase(woman: Woman, pots_spent: Size) -> Purchase {
  claim result.sellers.size == 3 and every seller in result.sellers { seller.member() is none }

  planned = steps(woman)
  if pots_spent < planned.size { return planned[pots_spent] }
  Purchase {
    deed: "restocks, and keeps up all that she has built",
    asset: none,
    sellers: planned[pots_spent % planned.size].sellers,
  }
}

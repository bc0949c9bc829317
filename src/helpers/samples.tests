// Inputs that several subjects' tests use, and what the bill shows for them.
import ../item_lines { Reading }
import ./messages { mail }
import ./values { figure }

pub const site_mailbox: Str = embed "../../examples/site.mbox"
pub const site_bill: Str = embed "../../examples/site.txt"

pub const rates_header = "Code,Description,Unit,Rate\n"

pub const site_rates = rates_header + """
  CONC-010,Slab,m3,142.5
  CONC-020,"Pads, grid A",m3,150
  CONC-030,Rebar,kg,1.15
  CONC-030,Rebar,t,1100
  JOIN-100,Door,nr,310.00
  ROOF-1,Felt,m2,22

  """

pub const one_item = mail("ann", 4, "A-1 2 nr rev 1 base 0")

pub const first_line = "CONC-010 12.5 m3 rev 1 base 0"

pub const first_figure = """
  Trade CONC
    CONC-010  12.500  m3  rev 1, from ann@site.example (email 1, 2027-01-04)
    Total     12.500  m3
  """

pub const second_figure = """
  Trade CONC
    CONC-010  13.000  m3  rev 2, from bob@site.example (email 3, 2027-01-06)
                          was 12.500 m3 at rev 1, from ann@site.example (email 1, 2027-01-04)
    Total     13.000  m3
  """

pub const sample = "CONC-010 12.5 m3 rev 2 base 1"

pub const sample_reading =
  Reading.valid(figure("CONC-010", 12_500, revision: 2, base: 1).measurement)

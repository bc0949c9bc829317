import tasks
import server/scenarios
import ./helpers/samples { one_item, rates_header }
import ./helpers/tool { refused, valuation_for }
import ./helpers/values { code }

fn listed(file: [u8]) -> List<Text> {
  read(file).map((key, rate) => "{key.0}|{rate.description}|{key.1.name}|{rate.price}")
}

fn complaint(file: [u8]) -> Text {
  _ = read(file) catch e { return "{e}" }
  "none"
}

test "rates may have any quoting, a byte order mark, CR LF and empty rows" {
  expect listed(
    "\u{feff}\"Code\",Description,Unit,Rate\r\na-1,\"Pipe 4\"\" dia\",M,0.01\r\n,,,\r\n"
      + "\"A-2\",\"Screed,\r\nlaid\",m²,\"2\"\r\n\r\n\"\",,,,,\r\nA-10,,hr,18.5"
  ) == ["A-1|Pipe 4\" dia|m|0.01", "A-2|Screed,\r\nlaid|m2|2.00", "A-10||hr|18.50"]
}

test "there may be no rates, and empty rows above the first" {
  expect listed(each(rates_header, "\n,,,\n{rates_header}")).is_empty()
}

test "a rate is for one spelling of a code, in one unit" {
  rates = read("{rates_header}A-1,,kg,2\nA-1,,t,2000\nA-01,,kg,3\n")
  expect rates.size == 3 and "{rates[(code("A-1"), Unit.t)].price}" == "2000.00"
}

test "the first row has to be exact" {
  (file, line) = each(
    ("", 1),
    (",,,\n", 1),
    ("A-1,Slab,m3,1\n", 1),
    ("code,description,unit,rate\n", 1),
    ("Code;Description;Unit;Rate\n", 1),
    ("Code,Description,Unit,Rate,\n", 1),
    ("\nCode,Unit,Description,Rate\n", 2),
  )

  expect complaint(file)
    == "line {line} of the rates: the first row should be Code,Description,Unit,Rate"
}

test "a bad row is named by its line, which counts empty lines and breaks in quotes" {
  bad_code = "the code should be a trade, a hyphen and a number, as in CONC-010"
  bad_rate = "the rate should be digits with up to two decimal places, as in 142.50"
  (row, why) = each(
    ("A-2,Slab,m3", "a row should have 4 fields"),
    ("A-2,Slab,m3,1,", "a row should have 4 fields"),
    (" ", "a row should have 4 fields"),
    (",Concrete,,", bad_code),
    ("A-2 ,Slab,m3,1", bad_code),
    ("A-2,\"Slab,\nlaid\",yd,1", "the unit isn't known"),
    ("A-2,Slab,m3,", bad_rate),
    ("A-2,Slab,m3,\"1,250\"", bad_rate),
    ("a-1,Again,M³,1.00", "A-1 already has a rate in m3"),
    ("A-2,\"Slab,m3,1", "a quote isn't closed"),
  )

  expect complaint("{rates_header}\nA-1,\"Two\nlines\",m3,1\n{row}\nA-3,Last,m,1\n")
    == "line 5 of the rates: {why}"
}

test "a byte that isn't UTF-8 is named by its line" {
  expect complaint(concat(["{rates_header}A-1,Café,m,1\nA-2,Caf", [0xe9], ",m,1\n"]))
    == "line 3 of the rates: it isn't UTF-8"
}

test "damaged rates don't hang or crash the reader" (position: u8, new_byte: u8?) {
  var file = copy "{rates_header}A-1,\"Pipe, 4\"\"\",m²,12.5\r\n,,,\nB-2,Door,nr,3\n".bytes
  index = Int(position) % file.size
  if new_byte is some(byte) { file[index] = byte } else { file.truncate(index) }
  _ = tasks.isolated(limits: tasks.Limits { cpu: :total(1s) }, () => complaint(file).size)
}

test "a second rate for one code and unit gives 2, and names its line" with scenarios {
  rates = "{rates_header}CONC-010,Slab,m3,142.50\nJOIN-100,Door,nr,310\nconc-010,Slab,M3,142.50\n"
  why = "line 4 of the rates: CONC-010 already has a rate in m3"
  expect valuation_for("", one_item, rates) == refused(why)
}

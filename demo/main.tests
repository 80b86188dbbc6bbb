import system { FakeLog, FakeStdout }

test "the page shows each line's and each parcel's share, and why the other vouchers went unused" {
  var stdout = FakeStdout.new()
  code = with Console = edit stdout, Log = FakeLog.new() { main() }
  expect code == 0
  expect stdout.out.utf8_lossy() == """
    Batik shirt   Rp250.000  GAYA20 takes off Rp50.000
    Sandals        Rp90.000  HEMAT30 takes off Rp17.400
    Rice, 5 kg     Rp78.000  DAPUR15 takes off Rp11.700
    Gayo coffee    Rp65.000  HEMAT30 takes off Rp12.600
    Phone credit  Rp100.000
    Delivery 1     Rp18.000  KIRIM50 takes off Rp9.000
    Delivery 2     Rp24.000  ONGKIR takes off Rp20.000
    You save      Rp120.700  of which Rp29.000 on delivery
    To pay        Rp504.300

    HARBOLNAS: it can't be combined with GAYA20
    MODIS10: you save as much or more with your other vouchers
    SULTAN: spend Rp167.000 more to reach its minimum
    BACA: nothing in your cart is eligible
    XTRA: it can't be combined with HEMAT30

    """
}

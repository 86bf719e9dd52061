import system { FakeLog, FakeStdout }

test "the demo guards its ledger, explains why, and gets it back" {
  var stdout = FakeStdout.new()
  code = with Console = edit stdout, Log = FakeLog.new() { main() }
  expect code == 0
  expect stdout.out.utf8_lossy() == """
    account,product,balance,comment,due
    '00501,'SEPT2,-12.50,'=1+1,2027-01-08
    '4111111111111111,'3-4,1200,''tis paid,'03/04/2027
    A-17,'12E3,-0.75,none,soon
    B-2,bolts,NULL,not billed,NULL

    row 2, column 1 would be read as the number 501, and its leading zeros would be lost
    row 2, column 2 would be read as the date 2 September, and it would no longer be text
    row 2, column 4 would be read as a formula, and the importer would run it
    row 3, column 1 would be read as a long number, and its last digits would be rounded away
    row 3, column 2 would be read as the date 4 March, and it would no longer be text
    row 3, column 4 would be read as text, and its own apostrophe would be taken for a guard
    row 3, column 5 would be read as the date 4 March 2027, and that isn't what was meant
    row 4, column 2 would be read as the number 12000, and the way that it was written would be lost

    row 3, column 5 would arrive as text in a date column
    row 4, column 5 would arrive as text in a date column

    Restored exactly: true

    """
}

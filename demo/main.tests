import system { FakeLog, FakeStdout }

test "it finds the loops and the motifs" {
  var stdout = FakeStdout.new()
  with Console = edit stdout, Log = FakeLog.new() { main() }
  expect stdout.out.utf8_lossy() == """
    A trace of 50402 calls:
    top = start #1^200 exit
    #1 = open #2^50 close
    #2 = read parse^3 write
    After 25199 calls: write close open read
    write close open appears 199 times
    From call 49500 on: [49643, 49895, 50147]
    Call 25197 is in:
      copy 99 of 200 of a loop of 252 calls, from 24949
      copy 49 of 50 of a loop of 5 calls, from 25195
      copy 1 of 3 of parse, from 25197
    From there: parse parse write close

    Twinkle, Twinkle, Little Star:
    top = #2 #1^2 #2
    #1 = G^2 #3 D
    #2 = C^2 G^2 A^2 G #3 D^2 C
    #3 = F^2 E^2
    2 times: G G F F E E D
      at [14, 21]
    2 times: C C G G A A G F F E E D D C
      at [0, 28]
    4 times: F F E E
      at [7, 16, 23, 35]

    """
}

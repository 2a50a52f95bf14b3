import ./samples { ada, bram, cleo, raindrop }

fn trio() -> List<Raindrop> { [ada(), bram(), cleo()] }

expect answer(trio(), :place(:whale)) == "None of us ever shot out of the top of a whale."

expect answer(trio(), :place(:tea))
  == "Most of us once sat in a forgotten cup of tea, and each got tired of waiting. That was Ada and Bram."

expect answer([cleo()], :feeling(:boredom)) == "I never got bored."

expect answer([cleo()], :feeling(:fear))
  == "I took fright. I once passed through a dinosaur, and never forgot the teeth."

expect answer(trio(), :feeling(:boredom))
  == "Most of us got bored. Bram bounced off a crow, and had met better birds. "
    + "Ada and Bram once sat in a forgotten cup of tea, and got tired of waiting."

expect answer([ada(), bram()], :raindrop(cleo()))
  == "Both of us crossed the hills in a long grey cloud. So did Cleo, who liked the company. "
    + "One of us bounced off a crow. So did Cleo, who admired the feathers."

expect answer(trio(), :raindrop(raindrop(:zed, [(:fog, :love)])))
  == "Zed? Not a place in common. There would be so much to say."

test "a raindrop can still be heard inside a drop, word for word" {
  member = each(trio())
  expect answer(trio(), :raindrop(member)).contains(answer([member], :raindrop(member)))
}

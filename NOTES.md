# Notes

## Open questions about the spec
- **Whose traits choose a pair's pen?** Here, always the mother's. If her calf comes first, her last
  recorded weight stands in for today's, and she then follows the calf whatever she weighs.
- **Does a hold on a calf keep its mother out of a sale?** Here it does, and the other way round,
  since otherwise the pair rule or the hold rule would have to break.
- **Does a hold run out?** Here it lasts until someone releases it, so that a mistyped date can't
  end one.
- **Which weights are unlikely?** The spec gives no figures. Ours are rules of thumb for beef cattle
  in pounds, and a rancher should look them over. They only ever cause a question.
- **Who may connect?** The spec has no sign-in, so anyone who can reach the port may do anything.

## Rules that must always hold
1. An unweaned calf goes to its mother's pen, whichever comes through first.
2. An animal under a sale hold never enters a sale group.
3. A second trip through the chute never counts an animal twice.
4. When the session closes, every animal is either in one pen or listed as missing, and a sale
   group weighs what its animals weigh.
5. The server never guesses between two animals, and never records an unlikely weight unless the
   operator confirms it.
6. Nothing that the server has confirmed is lost, even if the power fails.

# recourse

Commit now, adjust later: a Stet package that chooses yes-or-no commitments against many possible
futures, by learning cuts from your own solver for each future.

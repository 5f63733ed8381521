pub fn playing(position: Game) -> App { App { number: 1, game: position } }

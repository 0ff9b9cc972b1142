.window { max-width: 56rem }

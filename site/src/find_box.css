.finder { --gap: .75rem; margin-bottom: 2rem }
label { max-width: 28rem }

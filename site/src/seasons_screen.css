.prices { display: grid; gap: 0.15rem }
.prices p { margin: 0 }
@container (width >= 48rem) {
  .prices { padding-block: 0.5rem }
}

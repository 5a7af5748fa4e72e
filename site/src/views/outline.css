.tree { height: 30rem }

@media (max-width: 52rem) {
  .tree { height: 15rem }
}

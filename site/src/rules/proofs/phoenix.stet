// The lemmas behind what phoenix.stet and its parts promise.
part of phoenix

proof fn lays_each_piece(bird: Phoenix) {
  claim laid_in(bird.nest, worn_in(bird.memory, bird.life()))
    == bird.memory.keepsakes().map(keepsake => bird.piece(keepsake))
}

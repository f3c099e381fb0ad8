pub fn bytes_of_sets(plan: Layout, memory: [u8]) -> List<u8> {
  copy memory[plan.sets..plan.shelf_counts]
}

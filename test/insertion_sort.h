// What a compiled routine has to match.
static void insertion_sort(unsigned char *h, int n) {
  for (int next = 1; next < n; next++) {
    unsigned char tile = h[next];
    int at = next;
    for (; at > 0 && h[at - 1] > tile; at--) h[at] = h[at - 1];
    h[at] = tile;
  }
}

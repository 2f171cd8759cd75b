# morph

Grows, shrinks, opens and closes masks with any brush shape.

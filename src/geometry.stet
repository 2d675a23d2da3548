// Rectangles of whole pixels.
import json { Json }

// x runs right and y runs down. It has no pixels unless both its width and its height are positive.
pub data Rect is Json { x: Int, y: Int, width: Int, height: Int }

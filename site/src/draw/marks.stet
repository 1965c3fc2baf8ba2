import browser
import ../paint { full_load }
import ../tire { share_of }
import ../wheel { Mark, patch_length, patch_width }
import ./pen { Pen, trace_path }

// Draws on a layer that holds nothing but paint.
pub fn draw_mark(pen: Pen, mark: Mark) {
  strength = F64(mark.dab.amount) / F64(share_of(full_load))

  // As the paint runs out, the gaps in the tread begin to show.
  along = mark.along * (patch_length / 2.0 * (0.6 + 0.7 * strength))
  across = mark.along.across() * (patch_width / 2.0 * (0.45 + 0.7 * strength))
  (front, back) = (mark.at + along, mark.at - along)
  trace_path(pen, [front + across, front - across, back - across, back + across])
  pen.fill_style = mark.dab.color.css

  // Even a faint mark recolors the paint under it, since it's the top color that's scored.
  pen.global_composite_operation = :source_atop
  pen.global_alpha = 1
  pen.fill()
  pen.global_composite_operation = :source_over
  pen.global_alpha = 0.3 + 0.65 * strength * strength
  pen.fill()
}

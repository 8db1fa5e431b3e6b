# Billing Q&amp;amp;A

Youâ€™ll get a receipt from the cafÃ© each month.

If it hasn\&#039;t come, run `grep \'paid\' log` or type &amp;lt;help&amp;gt;.

Donâ€™t forget the r�sum� field.

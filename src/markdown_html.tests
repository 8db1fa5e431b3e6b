test html_block_of {
  "<DIV class=a> b\n", true => :up_to_blank_line
  "</td>", true             => :up_to_blank_line
  "<img src='>'> \n", false => :up_to_blank_line
  "<img src='>'> \n", true  => none
  "<b>Note</b>", false      => none
  "<https://a.b>", false    => none
  "<divide> a", false       => none
  "<Script\n", true         => :through("</script>")
  "<!-- a", true            => :through("-->")
  "<!DOCTYPE html>", true   => :through(">")
  "<?php", true             => :through("?>")
  "<![CDATA[", true         => :through("]]>")
  "<3", false               => none
}

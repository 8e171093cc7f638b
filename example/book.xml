<book>
<p><ruby>春<rt>chūn</rt></ruby>天来了。<noteref to="1"/>她说：「花开了。我们走吧。」路很长。</p>
<p>天黑以后，他们才到<noteref to="2"/>。</p>
<note id="1">指立春。</note>
<note id="2">一说次日。</note>
</book>
